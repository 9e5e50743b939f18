// How the page tests open the page, play on it and read its panels.
import clock { FakeClock }
import json
import test_tabs { BoundingBox, BrowserTab, css, open_blank_tab, wait }
import time
import ../journal { Journal }
import ../logbook { Flight }
import ../race { Race }
import ../round { Round }
import ./samples { journal_of, logbook_of }

// The flight of the day that `noon` is in.
pub const link = "/?flight=2027-01-09"
pub const noon = "2027-01-09T12:00:00Z"

pub fn clock_at(moment: Str) -> FakeClock {
  FakeClock { ms: time.parse(moment)?.ms() else panic("{moment} isn't a time") }
}

pub data Screen { width: Int, height: Int, pixel_ratio: F64 = 1.0, has_touch: Bool = false }

pub fn mouse_screen(width: Int, height: Int) -> Screen { Screen { width, height } }

pub fn touch_screen(width: Int, height: Int) -> Screen { Screen { width, height, has_touch: true } }

// The picture is narrower on a phone. On both of these, one of its units is two pixels.
pub const desktop = Screen { width: 1280, height: 800, pixel_ratio: 2.0 }
pub const phone = Screen { width: 390, height: 800, pixel_ratio: 3.0 }

// Every page test begins here, and goes on from the page's first frame.
//
// The player has already answered `rounds` on trips, and flown `flights`. `saved_texts` are keys
// and what's under them, for what the page itself wouldn't save. Tabs of one `browser` share all
// that. With `wants_less_motion`, nobody moves until a race is resumed.
pub fn open_page(
  address: Str = "/",
  rounds: [Round] = [],
  flights: [Flight] = [],
  saved_texts: [(Text, Text)] = [],
  screen: Screen = mouse_screen(1280, 800),
  wants_less_motion: Bool = false,
  frame_rate: Int = 4,
  browser: Str = "tab",
  time_zone: Str = "UTC",
) -> BrowserTab {
  tab = open_blank_tab(browser: browser)
  if not rounds.is_empty() { store_rounds(tab, rounds) }
  if not flights.is_empty() { store_flights(tab, flights) }
  for (key, text) in saved_texts { tab.store(:local, key, text) }
  if screen.has_touch { tab.add_touch_screen() }
  tab.resize(screen.width, screen.height, pixel_ratio: screen.pixel_ratio)
  tab.set_reduced_motion(wants_less_motion)
  tab.set_time_zone(time_zone)
  tab.set_frame_rate(frame_rate)
  tab.visit(address)
  wait(1s / frame_rate)
  tab
}

// These two save as another tab would, in place of what was there.
pub fn store_rounds(tab: BrowserTab, rounds: [Round]) {
  tab.store(:local, "journal", json.encode(journal_of(rounds)))
}

pub fn store_flights(tab: BrowserTab, flights: [Flight], is_heard: Bool = true) {
  tab.store(:local, "flights", json.encode(logbook_of(flights)), is_heard: is_heard)
}

// Gives these rounds' answers by the keys, and goes on after each.
pub fn play(tab: BrowserTab, rounds: [Round]) {
  for round in rounds {
    for lane in round.ranking.picks[..3] { tab.press("{lane + 1}") }
    for key in ["enter", "s", "enter"] { tab.press(key) }
  }
}

// Which race of which flight is on screen, and the score so far.
pub fn whereabouts(tab: BrowserTab) -> Text {
  tab.texts(css("#top .flight, .progress [aria-current], .score")).join(", ")
}

pub fn is_within(inner: BoundingBox, outer: BoundingBox) -> Bool {
  outer.x <= inner.x <= outer.x + outer.width - inner.width
    and outer.y <= inner.y <= outer.y + outer.height - inner.height
}

// Whether all of each match is in the window. A tab can't be asked for its size, so that's given.
pub fn is_in_view(tab: BrowserTab, target: Str, width: Int, height: Int) -> Bool {
  window = BoundingBox { x: 0.0, y: 0.0, width: F64(width), height: F64(height) }
  tab.bounding_boxes(target).all(box => is_within(box, window))
}

// The race that the last answer was scored against.
pub fn answered_race(tab: BrowserTab) -> Race {
  saved = tab.stored(:local, "journal") else panic("nothing has been saved")
  journal = json.try_decode<Journal>(saved) else panic("the journal can't be read")
  journal.trip.last()?.race else panic("no race has been answered")
}

// The children's names, from the farthest lane to the nearest.
pub fn names(tab: BrowserTab) -> List<Text> {
  List.filled_by(4, lane => tab.name_of(css(".lane:nth-child({lane + 1})")))
}

pub fn pick(tab: BrowserTab, lanes: [Int]) {
  for lane in lanes { tab.click(css(".lane:nth-child({lane + 1})")) }
}

// Clicks at a spot in a window that hasn't been scrolled.
pub fn click_at(tab: BrowserTab, x: F64, y: F64) {
  tab.point_at(css("html"), x, y)
  tab.pointer_down()
  tab.pointer_up()
}

pub fn listed_picks(tab: BrowserTab) -> List<Text> { tab.texts(css(".picks .portrait")) }

// Ranks the lanes in this order, and goes straight to the result.
pub fn answer(tab: BrowserTab, lanes: [Int]) {
  pick(tab, lanes[..3])
  tab.click("Stop the belts")
  tab.click("Skip")
}

// A row of the result's table. Velocities are positive toward the right.
pub data Row { name: Text, said: Text, own: Int, belt: Int, floor: Int, seen: Int }

pub fn result_rows(tab: BrowserTab) -> List<Row> {
  tab.texts(css("tbody td")).chunks(6).map(cells => Row {
    name: cells[0],
    said: cells[1],
    own: velocity_in(cells[2]),
    belt: velocity_in(cells[3]),
    floor: velocity_in(cells[4]),
    seen: velocity_in(cells[5]),
  })
}

pub fn rows_by_lane(tab: BrowserTab) -> List<Row> {
  lane_names = names(tab)
  result_rows(tab).sorted_by(row => lane_names.find(row.name) else panic("{row.name} has no lane"))
}

pub fn shown_drift(tab: BrowserTab) -> Int {
  velocity_in(tab.texts(css(".drift"))[0].words().list()[10])
}

fn velocity_in(text: Str) -> Int {
  text.replace("←", "-").replace("→", "").to_int() else panic("{text} isn't a velocity")
}
