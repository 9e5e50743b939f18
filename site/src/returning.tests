// Coming back to the page, or to a race, by the browser's own buttons.
import test_tabs { BrowserTab, css, wait }
import ./helpers/page { answer, clock_at, link, noon, open_page, touch_screen }
import ./helpers/samples { flight_of }

with test_tabs
with Clock = clock_at(noon)

fn scroll_to_foot(tab: BrowserTab) {
  tab.scroll_by(css("html"), 0.0, 3000.0)
  wait(500ms)
  expect tab.bounding_box(css("#top")).y < -50.0
}

fn opens_in_view(tab: BrowserTab, button: Str, height: Int) -> Bool {
  // The old scroll may be put back a moment after the page is drawn.
  wait(1s)
  [css("#top"), css("#hall"), button].all(target => {
    box = tab.bounding_box(target)
    box.y >= 0.0 and box.y + box.height <= F64(height)
  })
}

test "after a reload at the foot of the page, the next race opens on the picture and its button" {
  (address, height) = (each("/", link), each(667, 553))
  tab = open_page(address: address, screen: touch_screen(375, height), wants_less_motion: true)
  answer(tab, [0, 1, 2, 3])
  scroll_to_foot(tab)
  tab.reload()
  expect opens_in_view(tab, "Stop the belts", height)
}

test "so does a trip that was left scrolled, after the browser's Back and Forward" {
  height = each(667, 553)
  tab = open_page(address: link, screen: touch_screen(375, height), wants_less_motion: true)
  tab.click("Back to my trip")
  scroll_to_foot(tab)
  tab.back()
  expect opens_in_view(tab, "Stop the belts", height)
  tab.forward()
  expect opens_in_view(tab, "Stop the belts", height)
}

test "every entry in the history opens in view, from either side and on a reload" {
  set_time_limit(240s)
  (width, height) = each((375, 667), (667, 375))
  (answers, reloads) = each((false, false), (false, true), (true, false))
  tab = open_page(
    flights: [flight_of("2027-01-08", "★★★★★★★★")],
    screen: touch_screen(width, height),
    wants_less_motion: true,
  )

  // Some of these entries share a page, and the browser loads one afresh for the others.
  tab.click("Today’s flight")
  tab.click("Back to my trip")
  tab.visit("/?flight=2027-01-08")
  tab.click("Back to my trip")
  tab.visit("/?flight=soon")
  for step in 0..10 {
    // A result is longer than the race that follows it, so its scroll can't be put back in full.
    if answers and tab.is_visible("Stop the belts") { answer(tab, [0, 1, 2, 3]) }
    scroll_to_foot(tab)
    if step < 5 { tab.back() } else { tab.forward() }
    button = if tab.address() == "/?flight=2027-01-08" {
      "Copy my result"
    } else {
      "Stop the belts"
    }

    expect opens_in_view(tab, button, height)
    if reloads {
      scroll_to_foot(tab)
      tab.reload()
      expect opens_in_view(tab, button, height)
    }
  }
}
