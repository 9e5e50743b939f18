import test_tabs { becomes_true, css, wait }
import ./helpers/page { listed_picks, names, open_page, pick }
import ./helpers/samples { Player, flight_of }

with test_tabs

test "the belts can't be stopped until everyone is ranked" {
  tab = open_page()
  pick(tab, [0, 1])
  expect tab.is_disabled("Stop the belts")
  pick(tab, [2])
  expect tab.is_enabled("Stop the belts") and tab.is_focused("Stop the belts")
}

test "the belts stop, the same children race, and the next race starts afresh" {
  tab = open_page(frame_rate: 10)
  children = names(tab)
  pick(tab, [0, 1, 2])
  tab.click("Stop the belts")
  expect tab.is_visible("Belts stopping…")
  expect listed_picks(tab) == children and tab.is_disabled(children[0])
  for call in ["Ready…", "Set…", "Go!"] { expect becomes_true(2s, () => tab.is_visible(call)) }
  expect becomes_true(5s, () => tab.is_visible("Next race"))
  expect names(tab) == children
  tab.click("Next race")
  expect listed_picks(tab) == [] and names(tab) != children
}

test "each visit is dealt a race of its own, so answers can't be learned" {
  tab = open_page()
  children = names(tab)
  tab.reload()
  expect names(tab) != children
}

test "a double click on the button doesn't skip the race" {
  tab = open_page()
  pick(tab, [0, 1, 2])
  tab.double_click("Stop the belts")
  expect tab.is_visible("Belts stopping…")
  tab.click("Skip")
  expect tab.is_visible("Next race")
}

test "the race waits while the tab is hidden" {
  tab = open_page(frame_rate: 60)
  pick(tab, [0, 1, 2])
  tab.click("Stop the belts")
  tab.hide()
  wait(1m)
  tab.show()
  wait(100ms)
  expect tab.texts(css(".call")) == ["Belts stopping…"]
}

test "random clicks and reloads break nothing" {
  set_time_limit(120s)
  tab = open_page(rounds: Player { percent: 40 }.play_many(7, 1))
  tab.run_random_steps(80)
}

test "random clicks and reloads break nothing on a flight" {
  set_time_limit(120s)
  flights = [flight_of("2027-02-28", "★★★★✓✓✗✗"), flight_of("2027-03-01", "★★★★★★★")]
  open_page(address: "/?flight=2027-03-01", flights: flights).run_random_steps(80)
}
