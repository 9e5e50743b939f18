import test_tabs { BrowserTab, css }
import ./helpers/page { clock_at, is_in_view, noon, open_page, pick, play, whereabouts }
import ./helpers/samples { Player, day, flight_of, flown }

with test_tabs
with Clock = clock_at(noon)

fn open_log(tab: BrowserTab) { tab.click(css(".toolbar [aria-label='My flights']")) }

fn rows(tab: BrowserTab) -> List<Text> { tab.texts(css("dialog tbody tr")) }

test "the log lists finished flights, latest first, and marks the earliest of the best" {
  tab = open_page(flights: [
    flight_of("2027-01-09", "★★★★✓✓✗✗"),
    flight_of("2027-01-07", "★★★★✓✓✗✗"),
    flight_of("2027-01-08", "★★★✗✗✗✗✗"),
    flight_of("2027-01-06", "★★★★★★★"),
  ])
  open_log(tab)
  expect rows(tab)
    == ["2027-01-09 ★★★★✓✓✗✗ 540 –", "2027-01-08 ★★★✗✗✗✗✗ 300 –", "2027-01-07 Best ★★★★✓✓✗✗ 540 –"]
}

test "with no flight finished, the log offers today's" {
  tab = open_page(flights: [flight_of("2027-01-09", "★")])
  open_log(tab)
  expect rows(tab) == []
  tab.click(css("dialog button", text: "Today’s flight"))
  expect whereabouts(tab) == "Flight of 2027-01-09, 2, 100 points" and tab.count(css("dialog")) == 0
}

test "the log doesn't give the last race away before the finish" {
  tab = open_page(address: "/?flight=2027-01-09", flights: [flight_of("2027-01-09", "★★★★★★★")])
  pick(tab, flown(day("2027-01-09"), "★★★★★★★★")[7].ranking.picks[..3])
  tab.click("Stop the belts")
  open_log(tab)
  expect rows(tab) == []
  for button in ["Close", "Skip", "Get your boarding pass"] { tab.click(button) }
  tab.click(css(".panel button", text: "My flights"))
  expect rows(tab) == ["2027-01-09 Best ★★★★★★★★ 800 100%"]
}

test "the 61st flight pushes out the earliest, and the log fits a phone" {
  set_time_limit(120s)
  past = List.filled_by(
    60,
    days => Player { percent: 40 + days }.fly(day("2026-11-10").plus_days(days) else never),
  )
  tab = open_page(
    address: "/?flight=2027-01-09",
    flights: past + [flight_of("2027-01-09", "★★★★★★★")],
  )
  play(tab, flown(day("2027-01-09"), "★★★★★★★★")[7..])
  open_log(tab)
  for (width, height) in [(375, 667), (320, 480)] {
    tab.resize(width, height)
    dates = tab.texts(css("dialog td:first-child"))
    expect dates.size == 60 and dates[0].starts_with("2027-01-09") and dates[59] == "2026-11-11"
    expect not tab.overflows_horizontally(css("html, dialog, dialog div"))
    for target in [css("dialog"), "Close"] { expect is_in_view(tab, target, width, height) }
  }
}

test "a flight that the log has dropped can't be flown again by setting the clock back" {
  set_time_limit(120s)
  later = List.filled_by(
    61,
    days => Player { percent: 50 }.fly(day("2027-01-09").plus_days(days) else never),
  )
  tab = open_page(address: each("/", "/?flight=2027-01-09"), flights: later)
  if tab.address() == "/" { tab.click("Today’s flight") }
  expect tab.is_visible("That flight has left.") and whereabouts(tab) == "1, 0 points"
}

test "forgetting says that it erases flights, and does so only after a yes" {
  flights = [flight_of("2027-01-09", "★★★★✓✓✗✗"), flight_of("2027-01-08", "★")]
  tab = open_page(address: each("/", "/?flight=2027-01-09"), flights: flights)
  saved = tab.stored(:local, "flights")
  for button in ["How to play", "Forget my races"] { tab.click(button) }
  expect tab.has_text(css("dialog.confirm"), "Your flights will be erased.")
  tab.click("Cancel")
  expect tab.stored(:local, "flights") == saved
  for button in ["Forget my races", "Forget"] { tab.click(button) }
  open_log(tab)
  expect rows(tab) == []
  tab.click(css("dialog button", text: "Today’s flight"))
  expect whereabouts(tab) == "Flight of 2027-01-09, 1, 0 points"
  tab.visit("/?flight=2027-01-08")
  expect whereabouts(tab) == "Flight of 2027-01-08, 1, 0 points"
}
