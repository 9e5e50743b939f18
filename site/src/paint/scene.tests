import test_tabs { BrowserTab, css, wait }
import ../helpers/canvas { eye_offset, picture_in }
import ../helpers/page { answer, answered_race, desktop, open_page, phone }
import ../race { Lane, Race, lanes }

with test_tabs

// A child bobs every 280 ms, so these frames catch her at 14 evenly spaced points of a bob. They
// last long enough for a fast child to leave the view and come back.
const frame_count = 14
const frame_ms = 500

// One look at a child who isn't near either side of the picture.
data Sighting { lane: Lane, ms: Int, eye_x: F64, eye_down: F64, are_legs_hidden: Bool }

// Watches the next race from its first moment, and then answers it to learn what it was.
fn film_next_race(tab: BrowserTab) -> (Race, List<Sighting>) {
  tab.click("Next race")
  picture = picture_in(tab)
  var sightings = List<Sighting>(), search_from = [0; 4]
  for frame in 0..frame_count {
    for lane in lanes {
      shirt = picture.find_shirt(lane, from: search_from[lane]) else continue
      search_from[lane] = max(0, shirt - picture.distance(16.0, frame_ms).to_int_clamped())
      if not (30.0 < F64(shirt) < picture.width - 50.0) { continue }
      (eye_x, eye_down) = picture.find_eye(lane, shirt)
      are_legs_hidden = picture.is_bare_panel(lane, shirt)
      sightings.push(Sighting { lane, ms: frame * frame_ms, eye_x, eye_down, are_legs_hidden })
    }

    wait(Duration.from_ms(frame_ms))
  }

  answer(tab, [0, 1, 2, 3])
  (answered_race(tab), sightings)
}

test "from her starting place, each child crosses the picture by her own speed plus her belt's" {
  set_time_limit(120s)
  tab = open_page(screen: each(desktop, phone))
  answer(tab, [0, 1, 2, 3])
  (race, sightings) = film_next_race(tab)
  picture = picture_in(tab)
  var has_come_back = false
  for lane, runner in race.runners {
    own = if runner.heading == :forward { runner.speed } else { -runner.speed }
    for ms in 0..frame_count * frame_ms by frame_ms {
      crossed = (own + runner.belt - race.drift) * ms
      x = picture.middle_after(runner, crossed)
      if not (60.0 < x < picture.width - 70.0) { continue }
      seen =
        sightings.first_where(it => it.lane == lane and it.ms == ms) else panic("she's missing")
      expect seen.eye_x.is_near(x + eye_offset(runner.heading), 1.0)

      // She's behind where she started only if she has been round.
      if F64(crossed) * (x - picture.middle_after(runner, 0)) < 0.0 { has_come_back = true }
    }
  }

  expect has_come_back
}

test "at every point of a stride, legs are hidden and heads bob alike at any speed" {
  set_time_limit(240s)
  tab = open_page(screen: each(desktop, phone))
  answer(tab, [0, 1, 2, 3])
  (one_race, one) = film_next_race(tab)
  (other_race, other) = film_next_race(tab)
  expect lanes.count(lane => one_race.runners[lane].speed != other_race.runners[lane].speed) >= 3
  expect (one + other).filter(seen => not seen.are_legs_hidden) == []
  for lane in lanes {
    var heights = List<F64>()
    for seen in one.filter(it => it.lane == lane) {
      twin = other.first_where(it => it.lane == lane and it.ms == seen.ms) else continue
      expect seen.eye_down.is_near(twin.eye_down, 0.5)
      heights.push(seen.eye_down)
    }

    expect heights.size >= 6 and (heights.max() else 0.0) - (heights.min() else 0.0) >= 2.0
  }
}

// A phone's picture is narrow enough to show a child at both of its sides at once.
test "a child who is partly off the picture shows her face there, and not her legs" {
  set_time_limit(240s)
  tab = open_page(screen: phone)
  answer(tab, [0, 1, 2, 3])
  (race, picture) = (answered_race(tab), picture_in(tab))
  lap_width = picture.lap()
  var early_sides = Set<Int>()

  // In a replay the race is known, so this can look only when a child is at a side.
  tab.click("Replay")
  for ms in 0..90_000 by 250 {
    for lane, runner in race.runners {
      middle = picture.middle_after(runner, race.seen_velocity(lane) * ms)
      for side in [0, 539] {
        offset = (F64(side) - middle + lap_width / 2.0).floor_mod(lap_width) - lap_width / 2.0
        ahead = F64(runner.heading.sign) * offset
        if ahead.abs() < 20.0 { expect picture.is_steel(lane, side) }
        if not (12.0 < ahead < 22.5) { continue }
        expect [11, 13, 15, 17].any(down => picture.color(lane, side, down) == runner.child.skin)

        // Her face has come in at this side before her middle has come round to it.
        if (side == 0) == (offset > 0.0) and ahead > 18.0 { early_sides.add(side) }
      }
    }

    wait(250ms)
  }

  expect early_sides.size == 2
}

test "each lane's button lies over its child and her belt, and its name tag covers only the panel" {
  tab = open_page(screen: each(desktop, phone))
  canvas = tab.bounding_box(css("#hall"))
  unit = canvas.height / 640.0
  tags = tab.bounding_boxes(css(".lane .tag"))
  for lane, button in tab.bounding_boxes(css(".lane")) {
    top = canvas.y + F64(140 + 106 * lane) * unit
    units_high: F64 = if lane == 3 { 126.0 } else { 106.0 }
    expect button.y.is_near(top - 20.0 * unit, 1.0)
    expect button.height.is_near(units_high * unit, 1.0)
    expect button.x.is_near(canvas.x, 1.0) and button.width.is_near(canvas.width, 1.0)
    expect tags[lane].y >= top + 56.0 * unit
    expect tags[lane].y + tags[lane].height <= top + 90.0 * unit
  }
}
