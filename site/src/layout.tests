// What's in view in windows of every shape, at each stage and on coming back to the page.
import test_tabs { BrowserTab, becomes_true, css, wait }
import ./helpers/page {
  Screen, answer, clock_at, is_in_view, is_within, link, mouse_screen, noon, open_page, pick,
  touch_screen,
}
import ./helpers/samples { Player, flight_of, sample_rounds }

with test_tabs
with Clock = clock_at(noon)

test "every stage fits a phone, and the picture is in view for each race" {
  tab = open_page(rounds: Player { percent: 40 }.play_many(6, 1), screen: mouse_screen(360, 640))
  for step in ["Next race", "Get your boarding pass"] {
    pick(tab, [0, 1, 2])
    for button in ["Stop the belts", "Skip", "Replay", step] {
      expect not tab.overflows_horizontally(css("html"))
      tab.click(button)
      if button is not "Skip" | "Replay" { expect is_in_view(tab, css("#hall"), 360, 640) }
      if button == "Skip" { expect not tab.overflows_horizontally(css(".compact")) }
    }
  }

  expect not tab.overflows_horizontally(css("html"))
}

test "a small phone on its side shows the bottom lane along with the top one" {
  tab = open_page(screen: mouse_screen(568, 320))
  expect is_in_view(tab, css(".lane"), 568, 320)
}

test "in a window of any shape, the whole picture, the score and the pass are in view" {
  set_time_limit(240s)
  tab = open_page(rounds: List.filled(15, sample_rounds()[0]))
  var faults = List<Text>()
  for has_pass in [false, true] {
    if has_pass {
      answer(tab, [0, 1, 2, 3])
      tab.click("Get your boarding pass")
    }

    // These are on both sides of each size at which the layout changes.
    for width in [320, 390, 599, 600, 667, 899, 900, 1400] {
      for height in [320, 500, 501, 800] {
        tab.resize(width, height)
        (hall, size) = (tab.bounding_box(css("#hall")), "{width}x{height}")
        top = tab.bounding_box(css("#top")).y
        if hall.y + hall.height - top > F64(height) { faults.push("{size} cuts the picture") }
        if tab.overflows_horizontally(css("html")) { faults.push("{size} is too narrow") }
        if has_pass and not is_within(tab.bounding_box(css(".pass")), hall) {
          faults.push("{size} cuts the pass")
        }
      }
    }
  }

  expect faults.join(", ") == ""
}

// The browser takes a moment to report that the page has scrolled or changed its size.
fn comes_to_say_more(tab: BrowserTab, has_more: Bool) -> Bool {
  becomes_true(2s, () => tab.is_visible("More below") == has_more)
}

test "on a phone, a trap's result says that there's more below until the meter is in view" {
  set_time_limit(120s)
  tab = open_page(rounds: Player { percent: 40 }.play_many(3, 1), screen: mouse_screen(375, 667))
  answer(tab, [0, 1, 2, 3])
  while tab.count(css(".trap")) == 0 {
    tab.click("Next race")
    answer(tab, [0, 1, 2, 3])
  }

  expect comes_to_say_more(tab, true)
  for target in [css(".lane"), "Next race", css(".more")] {
    expect is_in_view(tab, target, 375, 667)
  }

  tab.scroll_by(css("h1"), 0.0, 2000.0)
  expect comes_to_say_more(tab, false) and is_in_view(tab, css(".meter"), 375, 667)
  tab.resize(1366, 768)
  expect is_in_view(tab, css("#top, .meter"), 1366, 768) and comes_to_say_more(tab, false)
}

// Phones either way up, with and without a browser's bars, a tablet, and a desktop's windows.
const windows: List<(Int, Int)> = [
  (320, 480),
  (375, 553),
  (375, 667),
  (390, 844),
  (568, 320),
  (667, 375),
  (932, 430),
  (768, 1024),
  (800, 600),
  (1280, 560),
  (1366, 768),
]

test "each stage opens on the picture and its button, and says so just while there's more below" {
  set_time_limit(120s)
  (width, height) = windows[each(0..windows.size)]
  tab = open_page(
    rounds: Player { percent: 40 }.play_many(7, 1),
    screen: mouse_screen(width, height),
  )
  for button in ["Stop the belts", "Skip", "Replay", "Get your boarding pass", "New trip"] {
    expect is_in_view(tab, css("#hall"), width, height)

    // So low a window has no room for a button under a picture that's large enough to play on.
    if (width, height) != (568, 320) { expect is_in_view(tab, button, width, height) }
    expect not tab.bounding_box(button).overlaps(tab.bounding_box(css("#hall")))
    if button == "Stop the belts" {
      for key in ["1", "2", "3"] { tab.press(key) }
    }

    for _ in 0..12 {
      has_more = not is_in_view(tab, css(".meter"), width, height)
      expect comes_to_say_more(tab, has_more)
      if not has_more { break }
      expect is_in_view(tab, css(".more"), width, height)
      expect not tab.bounding_box(css(".more")).overlaps(tab.bounding_box(button))
      tab.scroll_by(css(".more"), 0.0, 100.0)
    }

    expect is_in_view(tab, css(".meter"), width, height)
    tab.click(button)
  }
}

test "each stage of a flight opens on its date, the way back, the picture and its button" {
  set_time_limit(120s)
  ((width, height), has_touch) = each(
    ((375, 667), false),
    ((375, 667), true),
    ((320, 480), true),
    ((667, 375), true),
    ((960, 560), true),
  )
  tab = open_page(
    flights: [flight_of("2027-01-09", "★★★★★★★")],
    screen: Screen { width, height, has_touch },
    wants_less_motion: true,
  )
  expect is_in_view(tab, "Today’s flight", width, height)
  tab.click("Today’s flight")
  for button in ["Stop the belts", "Skip", "Replay", "Get your boarding pass", "Copy my result"] {
    for target in [css(".flight"), "Back to my trip", css("#hall"), button] {
      expect is_in_view(tab, target, width, height)
    }

    expect not tab.bounding_box(button).overlaps(tab.bounding_box(css("#hall")))
    expect not tab.overflows_horizontally(css("html, hgroup"))
    if button == "Stop the belts" { pick(tab, [0, 1, 2]) }
    tab.click(button)
  }

  expect is_within(tab.bounding_box(css(".pass")), tab.bounding_box(css("#hall")))
}

test "a notice leaves a phone's picture and main button uncovered" {
  tab = open_page(address: "/?flight=soon", screen: mouse_screen(375, 667))
  for target in [css("#hall"), "Stop the belts"] {
    expect not tab.bounding_box(css(".toast")).overlaps(tab.bounding_box(target))
  }
}

// These are on both sides of each size at which the layout changes, and then phones on their sides,
// with and without a browser's bars.
fn replay_windows() -> List<(Int, Int)> {
  upright =
    [320, 390, 599, 600, 899, 900].flat_map(width => [553, 667, 844].map(height => (width, height)))
  sideways =
    [568, 600, 667, 844, 932].flat_map(width => [280, 320, 390, 500].map(height => (width, height)))
  upright + sideways
}

test "in any window, a replay opens on the picture, the slider and its buttons, clear of each other" {
  set_time_limit(240s)

  // A player who has a figure gets a third preset, and one on her eighth race a longer button.
  (address, played, has_touch) = each((link, 0, true), ("/", 7, true), ("/", 0, false))
  tab = open_page(
    address: address,
    rounds: Player { percent: 40 }.play_many(played, 1),
    screen: Screen { width: 375, height: 667, has_touch },
    wants_less_motion: true,
  )

  answer(tab, [0, 1, 2, 3])
  parts = css("#top, #hall, .dial, .presets, .actions, .more.shown")
  var faults = List<Text>()
  for (width, height) in [(375, 667)] + replay_windows() {
    tab.resize(width, height)
    tab.press("r")
    if not is_in_view(tab, parts, width, height) { faults.push("{width}x{height} cuts a part") }
    boxes = tab.bounding_boxes(parts)
    for index, box in boxes {
      if boxes[..index].any(other => other.overlaps(box)) {
        faults.push("{width}x{height} overlaps")
      }
    }

    tab.press("r")
  }

  expect faults.join(", ") == ""
}

fn scroll_to_foot(tab: BrowserTab) {
  tab.scroll_by(css("html"), 0.0, 3000.0)
  wait(500ms)
  expect tab.bounding_box(css("#top")).y < -50.0
}

fn expect_opening(tab: BrowserTab, button: Str, width: Int, height: Int) {
  // The old scroll may be put back a moment after the page is drawn.
  wait(1s)
  for target in [css("#top, #hall"), button] { expect is_in_view(tab, target, width, height) }
}

test "after a reload at the foot of the page, the next race opens on the picture and its button" {
  (address, height) = (each("/", link), each(667, 553))
  tab = open_page(address: address, screen: touch_screen(375, height), wants_less_motion: true)
  answer(tab, [0, 1, 2, 3])
  scroll_to_foot(tab)
  tab.reload()
  expect_opening(tab, "Stop the belts", 375, height)
}

test "a trip that was left scrolled opens in view after the browser's Back and Forward" {
  height = each(667, 553)
  tab = open_page(address: link, screen: touch_screen(375, height), wants_less_motion: true)
  tab.click("Back to my trip")
  scroll_to_foot(tab)
  tab.back()
  expect_opening(tab, "Stop the belts", 375, height)
  tab.forward()
  expect_opening(tab, "Stop the belts", 375, height)
}

test "every entry in the history opens in view, from either side and on a reload" {
  set_time_limit(240s)
  (width, height) = each((375, 667), (667, 375))
  (answers, reloads) = each((false, false), (false, true), (true, false))
  tab = open_page(
    flights: [flight_of("2027-01-08", "★★★★★★★★")],
    screen: touch_screen(width, height),
    wants_less_motion: true,
  )

  // Some of these entries share a page, and the browser loads one afresh for the others.
  tab.click("Today’s flight")
  tab.click("Back to my trip")
  tab.visit("/?flight=2027-01-08")
  tab.click("Back to my trip")
  tab.visit("/?flight=soon")
  for step in 0..10 {
    // A result is longer than the race that follows it, so its scroll can't be put back in full.
    if answers and tab.is_visible("Stop the belts") { answer(tab, [0, 1, 2, 3]) }
    scroll_to_foot(tab)
    if step < 5 { tab.back() } else { tab.forward() }
    button = if tab.address() == "/?flight=2027-01-08" {
      "Copy my result"
    } else {
      "Stop the belts"
    }

    expect_opening(tab, button, width, height)
    if reloads {
      scroll_to_foot(tab)
      tab.reload()
      expect_opening(tab, button, width, height)
    }
  }
}
