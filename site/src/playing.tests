// Steps and readings that the page tests share.
import json
import test_tabs { BrowserTab, css, open_tab }
import ./round { Round }
import ./samples { journal_of }

// Opens the page as someone who has already played these rounds.
pub fn open_after(rounds: [Round]) -> BrowserTab {
  tab = open_tab("/")
  tab.store(:local, "journal", json.encode(journal_of(rounds)))
  tab.reload()
  tab.set_frame_rate(4)
  tab
}

// The children's names, from the farthest lane to the nearest.
pub fn names(tab: BrowserTab) -> List<Text> {
  List.filled_by(4, lane => tab.name_of(css(".lane:nth-child({lane + 1})")))
}

pub fn pick(tab: BrowserTab, lanes: [Int]) {
  for lane in lanes { tab.click(css(".lane:nth-child({lane + 1})")) }
}

pub fn listed_picks(tab: BrowserTab) -> List<Text> { tab.texts(css(".picks .portrait")) }

// Ranks the lanes in this order, and goes straight to the result.
pub fn answer(tab: BrowserTab, lanes: [Int]) {
  pick(tab, lanes[..3])
  tab.click("Stop the belts")
  tab.click("Skip")
}

// A row of the result's table. Velocities are positive toward the right.
pub data Row { name: Text, said: Text, own: Int, belt: Int, floor: Int, seen: Int }

pub fn result_rows(tab: BrowserTab) -> List<Row> {
  tab.texts(css("tbody td")).chunks(6).map(cells => Row {
    name: cells[0],
    said: cells[1],
    own: velocity_in(cells[2]),
    belt: velocity_in(cells[3]),
    floor: velocity_in(cells[4]),
    seen: velocity_in(cells[5]),
  })
}

pub fn rows_by_lane(tab: BrowserTab) -> List<Row> {
  lane_names = names(tab)
  result_rows(tab).sorted_by(row => lane_names.find(row.name) else panic("{row.name} has no lane"))
}

pub fn shown_drift(tab: BrowserTab) -> Int {
  velocity_in(tab.texts(css(".drift"))[0].words().list()[10])
}

fn velocity_in(text: Str) -> Int {
  text.replace("←", "-").replace("→", "").to_int() else panic("{text} isn't a velocity")
}
