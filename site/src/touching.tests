// Whether a finger gets what it lands on. Places are in pixels from the window's top left corner.
import test_tabs { BrowserTab, css }
import ./playing { answer, clock_at, open_still, whereabouts }

with test_tabs
with Clock = clock_at("2027-01-09T12:00:00Z")

const link = "/?flight=2027-01-09"
const slider = "Share to subtract"

// These aim at the page as a whole, so that nothing is scrolled into view first.
fn press_at(tab: BrowserTab, x: F64, y: F64) {
  tab.finger_down(css("html"), x, y - tab.bounding_box(css("html")).y)
}

fn slide_to(tab: BrowserTab, x: F64, y: F64) {
  tab.finger_move(css("html"), x, y - tab.bounding_box(css("html")).y)
}

fn tap_at(tab: BrowserTab, x: F64, y: F64) {
  press_at(tab, x, y)
  tab.finger_up()
}

test "on a phone, the top, middle and bottom of a replay's slider answer without scrolling" {
  set_time_limit(120s)
  (width, height) = each((375, 667), (360, 640), (390, 664), (375, 553), (320, 553), (844, 390))
  tab = open_still(link, width, height, has_touch: true)
  answer(tab, [0, 1, 2, 3])
  for off_middle in [0.0, -7.0, 7.0] {
    tab.click("Replay")
    track = tab.bounding_box(slider)
    y = track.y + track.height / 2.0 + off_middle

    // The knob's middle stops 8 pixels short of each end.
    (start, length) = (track.x + 8.0, track.width - 16.0)
    press_at(tab, start, y)
    slide_to(tab, start + length * 2.0 / 3.0, y)
    tab.finger_up()
    expect tab.texts(css(".dial strong")) == ["100%"]
    expect tab.texts(css(".panel li")) == ["Gita 4.00", "Ada 5.00", "Cleo 8.00", "Bisi 9.00"]
    tap_at(tab, start + length / 3.0, y)
    expect tab.texts(css(".dial strong")) == ["50%"]
    expect whereabouts(tab) == "Flight of 2027-01-09, 0 points"
    tab.click("Result")
  }
}
