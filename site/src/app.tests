import test_tabs { BoundingBox, BrowserTab, becomes_true, css, wait }
import ./helpers/page { Screen, answer, listed_picks, mouse_screen, names, open_page, pick }
import ./helpers/samples { Player, flight_of, sample_rounds }

with test_tabs

test "the belts can't be stopped until everyone is ranked" {
  tab = open_page()
  pick(tab, [0, 1])
  expect tab.is_disabled("Stop the belts")
  pick(tab, [2])
  expect tab.is_enabled("Stop the belts") and tab.is_focused("Stop the belts")
}

test "the belts stop, the same children race, and the next race starts afresh" {
  tab = open_page(frame_rate: 10)
  children = names(tab)
  pick(tab, [0, 1, 2])
  tab.click("Stop the belts")
  expect tab.is_visible("Belts stopping…")
  expect listed_picks(tab) == children and tab.is_disabled(children[0])
  for call in ["Ready…", "Set…", "Go!"] { expect becomes_true(2s, () => tab.is_visible(call)) }
  expect becomes_true(5s, () => tab.is_visible("Next race"))
  expect names(tab) == children
  tab.click("Next race")
  expect listed_picks(tab) == [] and names(tab) != children
}

test "each visit is dealt a race of its own, so answers can't be learned" {
  tab = open_page()
  children = names(tab)
  tab.reload()
  expect names(tab) != children
}

test "a double click on the button doesn't skip the race" {
  tab = open_page()
  pick(tab, [0, 1, 2])
  tab.double_click("Stop the belts")
  expect tab.is_visible("Belts stopping…")
  tab.click("Skip")
  expect tab.is_visible("Next race")
}

test "the race waits while the tab is hidden" {
  tab = open_page(frame_rate: 60)
  pick(tab, [0, 1, 2])
  tab.click("Stop the belts")
  tab.hide()
  wait(1m)
  tab.show()
  wait(100ms)
  expect tab.texts(css(".call")) == ["Belts stopping…"]
}

test "every stage fits a phone, and the picture is in view for each race" {
  tab = open_page(rounds: Player { percent: 40 }.play_many(6, 1), screen: mouse_screen(360, 640))
  for step in ["Next race", "Get your boarding pass"] {
    pick(tab, [0, 1, 2])
    for button in ["Stop the belts", "Skip", "Replay", step] {
      expect not tab.overflows_horizontally(css("html"))
      tab.click(button)
      if button is not "Skip" | "Replay" { expect tab.bounding_box(css("#hall")).y >= 0.0 }
      if button == "Skip" { expect not tab.overflows_horizontally(css(".compact")) }
    }
  }

  expect not tab.overflows_horizontally(css("html"))
}

test "a small phone on its side shows the bottom lane along with the top one" {
  tab = open_page(screen: mouse_screen(568, 320))
  bottom_lane = tab.bounding_boxes(css(".lane"))[3]
  expect bottom_lane.y + bottom_lane.height <= 320.0
}

fn is_within(inner: BoundingBox, outer: BoundingBox) -> Bool {
  outer.x <= inner.x <= outer.x + outer.width - inner.width
    and outer.y <= inner.y <= outer.y + outer.height - inner.height
}

test "in a window of any shape, the whole picture, the score and the pass are in view" {
  set_time_limit(240s)
  tab = open_page(rounds: List.filled(15, sample_rounds()[0]))
  var faults = List<Text>()
  for has_pass in [false, true] {
    if has_pass {
      answer(tab, [0, 1, 2, 3])
      tab.click("Get your boarding pass")
    }

    // These are on both sides of each size at which the layout changes.
    for width in [320, 390, 599, 600, 667, 899, 900, 1400] {
      for height in [320, 500, 501, 800] {
        tab.resize(width, height)
        (hall, size) = (tab.bounding_box(css("#hall")), "{width}x{height}")
        top = tab.bounding_box(css("#top")).y
        if hall.y + hall.height - top > F64(height) { faults.push("{size} cuts the picture") }
        if tab.overflows_horizontally(css("html")) { faults.push("{size} is too narrow") }
        if has_pass and not is_within(tab.bounding_box(css(".pass")), hall) {
          faults.push("{size} cuts the pass")
        }
      }
    }
  }

  expect faults.join(", ") == ""
}

fn is_in_window(tab: BrowserTab, target: Str, width: Int, height: Int) -> Bool {
  window = BoundingBox { x: 0.0, y: 0.0, width: F64(width), height: F64(height) }
  tab.bounding_boxes(target).all(box => is_within(box, window))
}

// The browser takes a moment to report that the page has scrolled or changed its size.
fn comes_to_say_more(tab: BrowserTab, has_more: Bool) -> Bool {
  becomes_true(2s, () => tab.is_visible("More below") == has_more)
}

test "on a phone, a trap's result says that there's more below until the meter is in view" {
  set_time_limit(120s)
  tab = open_page(rounds: Player { percent: 40 }.play_many(3, 1), screen: mouse_screen(375, 667))
  answer(tab, [0, 1, 2, 3])
  while tab.count(css(".trap")) == 0 {
    tab.click("Next race")
    answer(tab, [0, 1, 2, 3])
  }

  expect comes_to_say_more(tab, true)
  for target in [css(".lane"), "Next race", css(".more")] {
    expect is_in_window(tab, target, 375, 667)
  }

  tab.scroll_by(css("h1"), 0.0, 2000.0)
  expect comes_to_say_more(tab, false) and is_in_window(tab, css(".meter"), 375, 667)
  tab.resize(1366, 768)
  expect is_in_window(tab, css("#top, .meter"), 1366, 768) and comes_to_say_more(tab, false)
}

// Phones either way up, with and without a browser's bars, a tablet, and a desktop's windows.
const windows: List<(Int, Int)> = [
  (320, 480),
  (375, 553),
  (375, 667),
  (390, 844),
  (568, 320),
  (667, 375),
  (932, 430),
  (768, 1024),
  (800, 600),
  (1280, 560),
  (1366, 768),
]

test "each stage opens on the picture and its button, and says so just while there's more below" {
  set_time_limit(120s)
  (width, height) = windows[each(0..windows.size)]
  tab = open_page(
    rounds: Player { percent: 40 }.play_many(7, 1),
    screen: mouse_screen(width, height),
  )
  for button in ["Stop the belts", "Skip", "Replay", "Get your boarding pass", "New trip"] {
    expect is_in_window(tab, css("#hall"), width, height)

    // So low a window has no room for a button under a picture that's large enough to play on.
    if (width, height) != (568, 320) { expect is_in_window(tab, button, width, height) }
    expect not tab.bounding_box(button).overlaps(tab.bounding_box(css("#hall")))
    if button == "Stop the belts" {
      for key in ["1", "2", "3"] { tab.press(key) }
    }

    for _ in 0..12 {
      has_more = not is_in_window(tab, css(".meter"), width, height)
      expect comes_to_say_more(tab, has_more)
      if not has_more { break }
      expect is_in_window(tab, css(".more"), width, height)
      expect not tab.bounding_box(css(".more")).overlaps(tab.bounding_box(button))
      tab.scroll_by(css(".more"), 0.0, 100.0)
    }

    expect is_in_window(tab, css(".meter"), width, height)
    tab.click(button)
  }
}

test "each stage of a flight opens on its date, the way back, the picture and its button" {
  set_time_limit(120s)
  ((width, height), has_touch) = each(
    ((375, 667), false),
    ((375, 667), true),
    ((320, 480), true),
    ((667, 375), true),
    ((960, 560), true),
  )
  tab = open_page(
    flights: [flight_of("2027-03-01", "★★★★★★★")],
    screen: Screen { width, height, has_touch },
    wants_less_motion: true,
  )
  expect is_in_window(tab, "Today’s flight", width, height)
  tab.click("Today’s flight")
  for button in ["Stop the belts", "Skip", "Replay", "Get your boarding pass", "Copy my result"] {
    for target in [css(".flight"), "Back to my trip", css("#hall"), button] {
      expect is_in_window(tab, target, width, height)
    }

    expect not tab.bounding_box(button).overlaps(tab.bounding_box(css("#hall")))
    expect not tab.overflows_horizontally(css("html, hgroup"))
    if button == "Stop the belts" { pick(tab, [0, 1, 2]) }
    tab.click(button)
  }

  expect is_within(tab.bounding_box(css(".pass")), tab.bounding_box(css("#hall")))
}

test "a notice leaves a phone's picture and main button uncovered" {
  tab = open_page(address: "/?flight=soon", screen: mouse_screen(375, 667))
  for target in [css("#hall"), "Stop the belts"] {
    expect not tab.bounding_box(css(".toast")).overlaps(tab.bounding_box(target))
  }
}

test "a replay's slider shows between the picture and the buttons at 375 by 667" {
  tab = open_page(screen: mouse_screen(375, 667))
  answer(tab, [0, 1, 2, 3])
  tab.click("Replay")
  slider = tab.bounding_box("Share to subtract")
  expect is_in_window(tab, css("#top"), 375, 667)
  expect slider.y + slider.height <= tab.bounding_box(css(".actions")).y
}

test "random clicks and reloads break nothing" {
  set_time_limit(120s)
  tab = open_page(rounds: Player { percent: 40 }.play_many(7, 1))
  tab.run_random_steps(80)
}

test "random clicks and reloads break nothing on a flight" {
  set_time_limit(120s)
  flights = [flight_of("2027-02-28", "★★★★✓✓✗✗"), flight_of("2027-03-01", "★★★★★★★")]
  open_page(address: "/?flight=2027-03-01", flights: flights).run_random_steps(80)
}
