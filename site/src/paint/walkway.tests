import test_tabs { wait }
import ../helpers/canvas { Mark, Picture, picture_in }
import ../helpers/page { answer, answered_race, desktop, open_page, phone }
import ../race { lanes }

with test_tabs

const step_ms = 250

// Where one kind of mark was found, at each step of a film.
data Trail { mark: Mark, lane: Int, places: List<F64> = [] }

fn trails_in_lanes() -> List<Trail> {
  marks: List<Mark> = [:arrow, :rail_mark, :seam, :tile]
  marks.flat_map(mark => lanes.map(lane => Trail { mark, lane }))
}

// Each step looks at another part of the picture, but never where a child or the player is. A child
// hides her own belt's arrows, and her head hides the tiles of the lane behind.
fn film(picture: Picture, take trails: List<Trail>) -> List<Trail> {
  for part in [0.0, 0.85, 0.15, 0.7, 0.0, 0.85] {
    wait(Duration.from_ms(step_ms))
    shirts = lanes.map(lane => picture.find_shirt(lane))
    for edit trail in trails {
      in_the_way = match trail.mark {
        :arrow => shirts[trail.lane]
        :tile if trail.lane < 3 => shirts[trail.lane + 1]
        else => none
      }

      is_hidden = in_the_way is some(x) and (F64(x) - part * picture.width).abs() < 120.0
      clear_part = if is_hidden { (part + 0.45).floor_mod(0.9) } else { part }
      trail.places.push(picture.find_mark(trail.mark, trail.lane, clear_part * picture.width))
    }
  }

  trails
}

// Any one of a row of marks may have been found, so this ignores whole gaps.
fn Trail.moves_at(self, velocity: F64, picture: Picture) -> Bool {
  gap = picture.distance(1.0, @mark.gap)
  for step, place in @places {
    error = place - @places[0] - picture.distance(velocity, step * step_ms)
    if not (error + gap / 2.0).floor_mod(gap).is_near(gap / 2.0, 1.0) { return false }
  }

  true
}

test "arrows and handrails move with their belts, and the floor slides back as the player drifts" {
  set_time_limit(120s)
  tab = open_page(screen: each(desktop, phone))
  picture = picture_in(tab)
  others = [
    Trail { mark: :own_arrow, lane: 4 },
    Trail { mark: :own_rail_mark, lane: 4 },
    Trail { mark: :own_seam, lane: 4 },
    Trail { mark: :window_frame, lane: 0 },
  ]
  trails = film(picture, trails_in_lanes() + others)
  signs = trails.filter(trail => trail.mark == :arrow).map(trail => {
    picture.arrow_sign(trail.lane, (trail.places.last() else never).to_int_clamped())
  })

  answer(tab, [0, 1, 2, 3])
  race = answered_race(tab)
  expect lanes.all(lane => signs[lane] * race.runners[lane].belt > 0)
  astray = trails.filter(trail => {
    over_floor = match trail.mark {
      :arrow | :rail_mark => race.runners[trail.lane].belt
      :own_arrow | :own_rail_mark => race.drift
      else => 0
    }

    not trail.moves_at(F64(over_floor - race.drift), picture)
  })

  expect astray == []
}

test "in a replay, each lane's belt and floor are seen from a camera that partly follows that belt" {
  set_time_limit(120s)
  (screen, share) = each((desktop, 50), (phone, 100))
  tab = open_page(screen: screen)
  picture = picture_in(tab)
  answer(tab, [0, 1, 2, 3])
  race = answered_race(tab)
  tab.click("Replay")
  wait(1s)
  tab.type("Share to subtract", "{share}")
  astray = film(picture, trails_in_lanes()).filter(trail => {
    belt = race.runners[trail.lane].belt
    camera = F64(race.drift) + F64(share * (belt - race.drift)) / 100.0
    over_floor = if trail.mark is :arrow | :rail_mark { belt } else { 0 }
    not trail.moves_at(F64(over_floor) - camera, picture)
  })

  expect astray == []
}
