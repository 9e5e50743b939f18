import test_tabs { css }
import ./helpers/page { listed_picks, names, open_page, pick }

with test_tabs

test "tapping lanes ranks their children, and the last needs no tap" {
  tab = open_page()
  [a, b, c, d] = names(tab) else never
  expect tab.is_visible("Tap the child who is really the fastest.")
  pick(tab, [2])
  expect listed_picks(tab) == [c] and tab.is_visible("Now tap the next fastest.")
  pick(tab, [0, 3])
  expect listed_picks(tab) == [c, a, d, b]
  expect tab.texts(css(".lane .place")) == ["2nd", "4th", "1st", "3rd"]
}

test "tapping all four in order leaves all four ranked" {
  tab = open_page()
  pick(tab, [0, 1, 2, 3])
  expect listed_picks(tab) == names(tab) and tab.is_enabled("Stop the belts")
}

test "a second tap takes a pick back, and Clear takes them all" {
  tab = open_page()
  expect tab.is_disabled("Clear")
  pick(tab, [2, 0, 3, 0])
  expect listed_picks(tab) == [names(tab)[2]]
  tab.click("Clear")
  expect listed_picks(tab) == [] and tab.count(css(".lane .place")) == 0
}

test "dragging a child changes the order" {
  tab = open_page()
  [a, b, c, d] = names(tab) else never
  pick(tab, [0, 1, 2])
  tab.drag(css(".picks li:nth-child(4)"), css(".picks li:nth-child(1)"))
  expect listed_picks(tab) == [d, a, b, c]
  expect tab.texts(css(".lane .place")) == ["2nd", "3rd", "4th", "1st"]
}
