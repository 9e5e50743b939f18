// Steps and readings that the page tests share.
import test_tabs { BrowserTab, css }

// The children's names, from the farthest lane to the nearest.
pub fn names(tab: BrowserTab) -> List<Text> {
  List.filled_by(4, lane => tab.name_of(css(".lane:nth-child({lane + 1})")))
}

pub fn pick(tab: BrowserTab, lanes: [Int]) {
  for lane in lanes { tab.click(css(".lane:nth-child({lane + 1})")) }
}

pub fn listed_picks(tab: BrowserTab) -> List<Text> { tab.texts(css(".picks .portrait")) }
