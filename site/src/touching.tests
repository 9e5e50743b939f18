// Whether a finger gets what it lands on. Places are in pixels from the window's top left corner.
import test_tabs { BoundingBox, BrowserTab, css, wait }
import ./child { Child }
import ./helpers/canvas { picture_in }
import ./helpers/page {
  answer, click_at, clock_at, link, listed_picks, mouse_screen, names, noon, open_page, pick,
  touch_screen, whereabouts,
}
import ./helpers/samples { Player, day, races_on }

with test_tabs
with Clock = clock_at(noon)

const slider = "Share to subtract"

// These aim at the page as a whole, so that nothing is scrolled into view first.
fn press_at(tab: BrowserTab, x: F64, y: F64) {
  tab.finger_down(css("html"), x, y - tab.bounding_box(css("html")).y)
}

fn slide_to(tab: BrowserTab, x: F64, y: F64) {
  tab.finger_move(css("html"), x, y - tab.bounding_box(css("html")).y)
}

fn tap_at(tab: BrowserTab, x: F64, y: F64) {
  press_at(tab, x, y)
  tab.finger_up()
}

// The knob's middle stops 8 pixels short of each end of the track.
fn knob_at(tab: BrowserTab, share: Int) -> F64 {
  track = tab.bounding_box(slider)
  track.x + 8.0 + (track.width - 16.0) * F64(share) / 150.0
}

test "on a phone, the top, middle and bottom of a replay's slider answer without scrolling" {
  set_time_limit(120s)
  (width, height) = each((375, 667), (360, 640), (390, 664), (375, 553), (320, 553), (844, 390))
  tab = open_page(address: link, screen: touch_screen(width, height), wants_less_motion: true)
  answer(tab, [0, 1, 2, 3])
  for off_middle in [0.0, -7.0, 7.0] {
    tab.click("Replay")
    track = tab.bounding_box(slider)
    y = track.y + track.height / 2.0 + off_middle
    press_at(tab, knob_at(tab, 0), y)
    slide_to(tab, knob_at(tab, 100), y)
    tab.finger_up()
    expect tab.texts(css(".dial strong")) == ["100%"]
    expect tab.texts(css(".panel li")) == ["Gita 4.00", "Ada 5.00", "Cleo 8.00", "Bisi 9.00"]
    tap_at(tab, knob_at(tab, 50), y)
    expect tab.texts(css(".dial strong")) == ["50%"]
    expect whereabouts(tab) == "Flight of 2027-01-09, 0 points"
    tab.click("Result")
  }
}

fn bottom_of(box: BoundingBox) -> F64 { box.y + box.height }

// The highest and the lowest of a control's rows that show, if there's enough of it to aim at.
fn edges_that_show(tab: BrowserTab, control: Str) -> List<F64> {
  box = tab.bounding_box(control)
  lowest = tab.bounding_boxes(css(".actions button"))[0].y - 2.0
  (top, bottom) = (max(box.y, 0.0), min(bottom_of(box), lowest))
  if bottom - top < 10.0 { [] } else { [top + 1.5, bottom - 1.5] }
}

fn middle_of(box: BoundingBox) -> F64 { box.x + box.width / 2.0 }

test "however far a replay has been scrolled, each part of its slider and presets that shows answers" {
  set_time_limit(240s)
  (width, height) = each((375, 667), (320, 400), (667, 240))

  // A player who has a figure gets a third preset, and one on her eighth race a longer button.
  tab = open_page(
    rounds: Player { percent: 40 }.play_many(7, 1),
    screen: touch_screen(width, height),
    wants_less_motion: true,
  )
  answer(tab, [0, 1, 2, 3])
  tab.press("r")
  for _ in 0..8 {
    for y in edges_that_show(tab, slider) {
      from = tab.value(slider).to_int() else never
      to = if from == 75 { 25 } else { 75 }
      press_at(tab, knob_at(tab, from), y)
      slide_to(tab, knob_at(tab, to), y)
      tab.finger_up()
      expect tab.value(slider) == "{to}"
    }

    for y in edges_that_show(tab, "None") {
      (preset, to) = if tab.value(slider) == "0" { ("All of it", "100") } else { ("None", "0") }
      tap_at(tab, middle_of(tab.bounding_box(preset)), y)
      expect tab.value(slider) == to
    }

    tab.scroll_by(css("html"), 0.0, 23.0)
  }
}

test "however far a ranking has been scrolled, the lowest part of it that shows can be dragged" {
  set_time_limit(240s)
  tab = open_page(address: link, screen: touch_screen(375, 667), wants_less_motion: true)
  pick(tab, [0, 1, 2])
  var drags = 0
  for _ in 0..12 {
    tab.scroll_by(css("html"), 0.0, 23.0)
    second = css(".picks li:nth-child(2)")
    y = edges_that_show(tab, second).last() else continue
    (before, x) = (listed_picks(tab), middle_of(tab.bounding_box(second)))
    press_at(tab, x, y)
    wait(1s)
    slide_to(tab, x, tab.bounding_box(css(".picks")).y)
    tab.finger_up()
    wait(1s)
    expect listed_picks(tab)[0] == before[1]
    drags += 1
  }

  expect drags >= 4
}

test "a click on the top of a child's head, or on her name tag, picks her" {
  tab = open_page(address: link, screen: mouse_screen(1366, 768), wants_less_motion: true)
  heads: List<(Text, F64, F64)> = [
    ("Gita", 499.0, 192.0), ("Ada", 488.0, 297.0), ("Cleo", 677.0, 400.0), ("Bisi", 397.0, 502.0),
  ]
  for lane, (name, x, y) in heads {
    tag = tab.bounding_boxes(css(".tag"))[lane]
    for spot in [(x, y), (middle_of(tag), tag.y + 1.0), (middle_of(tag), bottom_of(tag) - 1.0)] {
      click_at(tab, spot.0, spot.1)
      expect listed_picks(tab) == [name]
      tab.press("c")
    }
  }
}

test "a tap on a child's hair keeps the pick of the child above her" {
  tab = open_page(address: link, screen: touch_screen(375, 667), wants_less_motion: true)
  for name in ["Cleo", "Ada"] { tab.tap(name) }
  tap_at(tab, 151.0, 388.0)
  expect listed_picks(tab) == ["Cleo", "Ada", "Bisi", "Gita"]
}

// Taps with nobody picked, and gives whoever is then.
fn picked_by_tap(tab: BrowserTab, spot: (F64, F64)) -> List<Text> {
  tab.press("c")
  tap_at(tab, spot.0, spot.1)
  listed_picks(tab)
}

const dates_with_everyone: List<Text> = ["2027-01-09", "2027-01-07", "2027-01-04"]

test "those flights open with all eight children" {
  runners = dates_with_everyone.flat_map(date => races_on(day(date))[0].runners)
  expect Child.all.all(child => runners.any(runner => runner.child == child))
}

test "a tap on the highest spot of any child picks her, wherever she is in her bob" {
  set_time_limit(240s)
  date = dates_with_everyone[each(0..dates_with_everyone.size)]
  (width, height) = each((375, 667), (1366, 768))
  tab = open_page(
    address: "/?flight={date}",
    screen: touch_screen(width, height),
    wants_less_motion: true,
    frame_rate: 25,
  )
  tab.press("p")
  (race, picture) = (races_on(day(date))[0], picture_in(tab))
  var highest = 0
  for ms in 80..=320 by 80 {
    wait(80ms)
    for lane, runner in race.runners {
      middle = picture.middle_after(runner, race.seen_velocity(lane) * ms)
      (x, down) = picture.find_crown(lane, runner.child, middle.to_int_clamped())
      expect picked_by_tap(tab, picture.in_window(lane, x, down)) == [runner.child.title]
      highest = min(highest, down)
      expect down <= -5
    }
  }

  expect highest <= -15
}

test "in a picture of any size, a tap on the edge of a child's belt or name tag is for her" {
  set_time_limit(240s)
  (width, height) = each((320, 320), (375, 667), (600, 320), (667, 375), (1366, 768))
  tab = open_page(address: link, screen: touch_screen(width, height), wants_less_motion: true)
  tab.press("p")
  picture = picture_in(tab)
  for lane, name in names(tab) {
    for down in [7, 47] {
      expect picked_by_tap(tab, picture.in_window(lane, 530, down)) == [name]
    }

    for is_picked in [false, true] {
      tab.press("c")
      if is_picked { tab.press("{lane + 1}") }

      // A tag that's been picked has a ring, which is two pixels thick.
      tag = tab.bounding_boxes(css(".tag"))[lane]
      tap_at(tab, middle_of(tag), bottom_of(tag) + (if is_picked { 1.0 } else { -1.0 }))
      expect listed_picks(tab) == (if is_picked { [] } else { [name] })
    }
  }
}
