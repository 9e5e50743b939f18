// Steps and readings that the page tests share.
import clock { FakeClock }
import json
import test_tabs { BrowserTab, css, open_blank_tab, open_tab, wait }
import time
import ../journal { Journal }
import ../logbook { Flight }
import ../race { Race }
import ../round { Round }
import ./samples { journal_of, logbook_of }

// Opens the page as someone who has already played these rounds.
pub fn open_after(rounds: [Round]) -> BrowserTab {
  tab = open_tab("/")
  tab.store(:local, "journal", json.encode(journal_of(rounds)))
  tab.reload()
  tab.set_frame_rate(4)
  tab
}

pub fn clock_at(moment: Str) -> FakeClock {
  FakeClock { ms: time.parse(moment)?.ms() else panic("{moment} isn't a time") }
}

// Opens this address as someone who has already flown these flights.
pub fn open_with(flights: [Flight], address: Str, browser: Str = "tab") -> BrowserTab {
  tab = open_blank_tab(browser: browser)
  if not flights.is_empty() {
    tab.store(:local, "flights", json.encode(logbook_of(flights)))
  }

  tab.visit(address)
  tab.set_frame_rate(4)
  tab
}

// Opens this address with less motion asked for, so that nobody moves until a race is resumed.
pub fn open_still(address: Str, width: Int, height: Int, has_touch: Bool) -> BrowserTab {
  tab = open_blank_tab()
  if has_touch { tab.add_touch_screen() }
  tab.set_reduced_motion(true)
  tab.resize(width, height)
  tab.visit(address)
  tab.set_frame_rate(4)
  tab
}

// Gives these rounds' answers by the keys, and goes on after each.
pub fn play(tab: BrowserTab, rounds: [Round]) {
  for round in rounds {
    for lane in round.ranking.picks[..3] { tab.press("{lane + 1}") }
    for key in ["enter", "s", "enter"] { tab.press(key) }
  }
}

// Which race of which flight is on screen, and the score so far.
pub fn whereabouts(tab: BrowserTab) -> Text {
  tab.texts(css("#top .flight, .progress [aria-current], .score")).join(", ")
}

// The picture is narrower on a phone, and is painted by the same code.
pub table Screen | width: Int | pixel_ratio: F64 {
  desktop        | 1280       | 2.0
  phone          | 390        | 3.0
}

// Opens the page with a frame every 250 ms.
pub fn open_on(screen: Screen) -> BrowserTab {
  tab = open_tab("/")
  tab.resize(screen.width, 800, pixel_ratio: screen.pixel_ratio)
  tab.set_frame_rate(4)
  wait(250ms)
  tab
}

// The race that the last answer was scored against.
pub fn answered_race(tab: BrowserTab) -> Race {
  saved = tab.stored(:local, "journal") else panic("nothing has been saved")
  journal = json.try_decode<Journal>(saved) else panic("the journal can't be read")
  journal.trip.last()?.race else panic("no race has been answered")
}

// The children's names, from the farthest lane to the nearest.
pub fn names(tab: BrowserTab) -> List<Text> {
  List.filled_by(4, lane => tab.name_of(css(".lane:nth-child({lane + 1})")))
}

pub fn pick(tab: BrowserTab, lanes: [Int]) {
  for lane in lanes { tab.click(css(".lane:nth-child({lane + 1})")) }
}

pub fn listed_picks(tab: BrowserTab) -> List<Text> { tab.texts(css(".picks .portrait")) }

// Ranks the lanes in this order, and goes straight to the result.
pub fn answer(tab: BrowserTab, lanes: [Int]) {
  pick(tab, lanes[..3])
  tab.click("Stop the belts")
  tab.click("Skip")
}

// A row of the result's table. Velocities are positive toward the right.
pub data Row { name: Text, said: Text, own: Int, belt: Int, floor: Int, seen: Int }

pub fn result_rows(tab: BrowserTab) -> List<Row> {
  tab.texts(css("tbody td")).chunks(6).map(cells => Row {
    name: cells[0],
    said: cells[1],
    own: velocity_in(cells[2]),
    belt: velocity_in(cells[3]),
    floor: velocity_in(cells[4]),
    seen: velocity_in(cells[5]),
  })
}

pub fn rows_by_lane(tab: BrowserTab) -> List<Row> {
  lane_names = names(tab)
  result_rows(tab).sorted_by(row => lane_names.find(row.name) else panic("{row.name} has no lane"))
}

pub fn shown_drift(tab: BrowserTab) -> Int {
  velocity_in(tab.texts(css(".drift"))[0].words().list()[10])
}

fn velocity_in(text: Str) -> Int {
  text.replace("←", "-").replace("→", "").to_int() else panic("{text} isn't a velocity")
}
