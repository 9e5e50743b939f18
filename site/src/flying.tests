// Flights, as they're played on the page.
import json
import test_tabs { BrowserTab, css, wait }
import ./estimate { estimate }
import ./helpers/page {
  answer, clock_at, link, mouse_screen, names, noon, open_page, pick, play, rows_by_lane,
  shown_drift, store_flights, store_rounds, whereabouts,
}
import ./helpers/samples { Player, day, flight_of, flown, guesser, races_on, sample_rounds }
import ./journal { Journal }
import ./race { lanes }
import ./round { Round }

with test_tabs
with Clock = clock_at(noon)

fn rounds_for_meter(tab: BrowserTab) -> List<Round> {
  json.decode<Journal>(tab.stored(:local, "journal") else never).rounds()
}

test "a newcomer on a phone and a regular on a desktop get the same races, however they answer" {
  set_time_limit(120s)
  regular = open_page(rounds: Player { percent: 40 }.play_many(16, 1))
  newcomer = open_page(screen: mouse_screen(375, 667), browser: "phone")
  races = races_on(day("2027-01-09"))
  for (tab, order) in [(regular, [0, 1, 2, 3]), (newcomer, [3, 1, 0, 2])] {
    tab.click("Today’s flight")
    var shares = List<Text>()
    for race in races {
      expect tab.count(css(".trap")) == 0
      expect names(tab) == race.runners.map(runner => Text(runner.child.title))
      answer(tab, order)
      expect rows_by_lane(tab).map(row => (row.own, row.belt))
        == race.runners.map(runner => (runner.own_velocity(), Int(runner.belt)))
      expect shown_drift(tab) == race.drift
      shares.push(tab.texts(css(".trap"))[0].words().list()[9])
      tab.press("enter")
    }

    expect shares == ["30%", "0%", "15%", "70%", "60%", "150%", "45%", "130%"]
    expect rounds_for_meter(tab).map(round => round.race).ends_with(races)
  }
}

test "a link opens its flight, or else the trip with the reason, and saves nothing" {
  set_time_limit(120s)
  tab = open_page()
  for date in ["2026-12-12", "2027-01-10"] {
    tab.visit("/?flight={date}")
    expect whereabouts(tab) == "Flight of {date}, 1, 0 points" and tab.count(css(".toast")) == 0
    expect names(tab) == races_on(day(date))[0].runners.map(runner => Text(runner.child.title))
  }

  refusals: List<(Text, Text)> = [
    ("2026-12-11", "That flight has left."),
    ("2027-01-11", "That flight isn’t boarding yet."),
    ("2027-02-30", "There’s no such flight."),
    ("soon", "There’s no such flight."),
  ]

  for (date, reason) in refusals {
    tab.visit("/?flight={date}")
    expect whereabouts(tab) == "1, 0 points" and tab.is_visible(reason)
  }

  expect tab.stored_keys(:local) == []
  tab.click("Today’s flight")
  expect whereabouts(tab) == "Flight of 2027-01-09, 1, 0 points"
}

test "today is the device's own date, and a link from farther east works"
    with Clock = clock_at("2027-01-09T23:30:00Z") {
  tokyo = open_page(browser: "tokyo", time_zone: "Asia/Tokyo")
  los_angeles = open_page(browser: "la", time_zone: "America/Los_Angeles")
  for tab in [tokyo, los_angeles] { tab.click("Today’s flight") }
  expect whereabouts(tokyo) == "Flight of 2027-01-10, 1, 0 points"
  expect whereabouts(los_angeles) == "Flight of 2027-01-09, 1, 0 points"
  los_angeles.visit(tokyo.address())
  expect whereabouts(los_angeles) == whereabouts(tokyo) and names(los_angeles) == names(tokyo)
}

test "a flight carries on past midnight, even if it's then too old for a link" {
  set_time_limit(120s)
  date = each("2027-01-09", "2026-12-12")
  tab = open_page(address: "/?flight={date}", flights: [flight_of(date, "★★★★")])
  tab.hide()
  wait(13h)
  tab.show()
  play(tab, flown(day(date), "★★★★✓✓✗✗")[4..])
  expect tab.texts(css(".pass .date")) == [date] and tab.texts(css(".pass dd"))[0] == "540 of 800"
  for button in ["Back to my trip", "Today’s flight"] { tab.click(button) }
  expect whereabouts(tab) == "Flight of 2027-01-10, 1, 0 points"
}

test "a link that was opened too soon doesn't keep Today’s flight from opening on the day" {
  tab = open_page(address: "/?flight=2027-01-11")
  tab.hide()
  wait(48h)
  tab.show()
  tab.click("Today’s flight")
  expect whereabouts(tab) == "Flight of 2027-01-11, 1, 0 points"
  tab.click("Back to my trip")
  expect whereabouts(tab) == "1, 0 points"
}

test "a flight resumes after leaving at any stage, by the buttons or by the browser's own" {
  set_time_limit(120s)
  tab = open_page(flights: [flight_of("2027-01-09", "★✓")])
  expect whereabouts(tab) == "1, 0 points"
  tab.click("Today’s flight")
  pick(tab, races_on(day("2027-01-09"))[2].finishing_order()[..3])
  steps = ["Stop the belts", "Skip", "Replay"][..each(0..4)]
  for step in steps { tab.click(step) }
  place = if steps.is_empty() { "3, 170 points" } else { "4, 270 points" }
  tab.click("Back to my trip")
  expect whereabouts(tab) == "1, 0 points" and tab.address() == "/" and tab.is_disabled("Clear")
  tab.back()
  expect whereabouts(tab) == "Flight of 2027-01-09, {place}"
  tab.back()
  expect whereabouts(tab) == "1, 0 points"
  tab.click("Today’s flight")
  expect whereabouts(tab) == "Flight of 2027-01-09, {place}"
}

test "of two tabs, only the first answer counts, and a reload doesn't take one back" {
  set_time_limit(120s)
  rounds = flown(day("2027-01-09"), "✓✗★✓")
  first = open_page(address: link)
  play(first, rounds[..2])
  second = open_page(address: link)
  pick(first, rounds[2].ranking.picks[..3])
  pick(second, rounds[2].ranking.picks.reversed()[..3])
  for tab in [first, second] { tab.click("Stop the belts") }
  expect second.is_visible(
    "That race was already answered in another tab, so this answer isn’t counted."
  )
  expect whereabouts(second) == "Flight of 2027-01-09, 4, 170 points"
  expect rounds_for_meter(second) == rounds[..3]

  // The score doesn't give the result away before the finish.
  expect whereabouts(first) == "Flight of 2027-01-09, 3, 70 points"
  pick(second, rounds[3].ranking.picks[..3])
  second.click("Stop the belts")
  second.reload()
  expect whereabouts(second) == "Flight of 2027-01-09, 5, 240 points"
  for button in ["Skip", "Next race"] { first.click(button) }
  expect whereabouts(first) == whereabouts(second) and rounds_for_meter(first) == rounds
}

test "a tab that slept through the end of its flight is shown the pass that was earned" {
  tab = open_page(address: link, flights: [flight_of("2027-01-09", "★★")])
  store_flights(tab, [flight_of("2027-01-09", "★★★★✓✓✗✗")], is_heard: false)
  pick(tab, [0, 1, 2])
  tab.click("Stop the belts")
  expect tab.texts(css(".pass dd"))[0] == "540 of 800" and tab.stored(:local, "journal") is none
}

test "a flight that was forgotten in another tab starts over, without the answer to a later race" {
  tab = open_page(address: link, flights: [flight_of("2027-01-09", "★★")])
  other = open_page()
  for button in ["How to play", "Forget my races", "Forget"] { other.click(button) }
  pick(tab, [0, 1, 2])
  tab.click("Stop the belts")
  expect tab.is_visible("Your races were forgotten in another tab, so this answer isn’t counted.")
  expect whereabouts(tab) == "Flight of 2027-01-09, 1, 0 points" and rounds_for_meter(tab) == []
}

test "a trip from before flights waits, and neither it nor the flight changes the other" {
  set_time_limit(180s)
  (earlier, trip) = (Player { percent: 20 }.play_many(8, 1), sample_rounds()[..3])
  journal = "\{\"trip\":{json.encode(trip)},\"earlier\":{json.encode(earlier)},\"best\":600}"
  tab = open_page(saved_texts: [("journal", journal)])
  tab.click("Today’s flight")
  flight = flown(day("2027-01-09"), "★★★★★★★★")
  play(tab, flight)
  pass = tab.texts(css(".pass dd"))
  expect pass == ["800 of 800", "8 of 8", "{estimate(flight).share}%"]
  expect rounds_for_meter(tab) == earlier[3..] + trip + flight

  tab.click("Back to my trip")
  expect whereabouts(tab) == "4, 220 points"
  play(tab, sample_rounds() + sample_rounds()[..1])
  expect tab.texts(css(".best")) == ["Your best is 600"]
  expect tab.texts(css("tbody td:nth-child(5)"))[..3]
    == List.filled_by(3, race => "{estimate(earlier + trip[..=race]).share}%")
  tab.click("Today’s flight")
  expect tab.texts(css(".pass dd")) == pass
}

test "a flight goes on when nothing can be saved" {
  tab = open_page(address: link)
  tab.set_storage_full(true)
  play(tab, flown(day("2027-01-09"), "★✓"))
  expect whereabouts(tab) == "Flight of 2027-01-09, 3, 170 points"
}

test "the eighth answer earns a pass, whose copied link opens race 1 for a friend" {
  set_time_limit(120s)
  tab = open_page(address: "{link}&from=chat#top", rounds: Player { percent: 10 }.play_many(16, 1))
  rounds = flown(day("2027-01-09"), "★★★★✓✓✗✗")
  play(tab, rounds)
  tab.press("enter")
  expect tab.texts(css(".pass .date, .pass h2")) == ["2027-01-09", "Economy"]
  expect not estimate(rounds).is_known()
  expect tab.texts(css(".pass dd")) == ["540 of 800", "6 of 8", "–"]
  expect tab.texts(css("tbody tr"))[3..7]
    == ["4 Hope Hope 100", "5 Cleo Cleo 70", "6 Hope Hope 70", "7 Cleo Gita 0"]

  tab.click("Copy my result")
  (words, some(address)) = (tab.copied() else never).cut_last(' ') else never
  expect words == "Who Is Really Running, flight of 2027-01-09: ★★★★✓✓✗✗ 540/800."
  expect address.split('/').list() is ["http:" | "https:", "", host, "?flight=2027-01-09"]
    and host != ""
  expect whereabouts(open_page(address: link, browser: "friend"))
    == "Flight of 2027-01-09, 1, 0 points"
  expect open_page(address: link).texts(css(".pass dd")) == tab.texts(css(".pass dd"))
}

test "a pass and its copy have the flight's own eye, or none, whatever the meter says" {
  (player, eye) = each((guesser, Text("–")), (Player { percent: 60 }, Text("55%")))
  tab = open_page(flights: [player.fly(day("2027-01-09"))])
  store_rounds(tab, Player { percent: 140 }.play_many(16, 1))
  tab.click("Today’s flight")
  expect tab.texts(css(".pass dd"))[2] == eye
  expect tab.texts(css(".meter h2")) == ["You subtract about 140% of a belt"]
  tab.click("Copy my result")
  sentence = if eye == "–" { "" } else { " I subtract about {eye} of a belt." }
  expect (tab.copied() else never).contains("/800.{sentence} http")
}

test "a flight from before 2027-01-16 gives the same pass as ever for going by the slowest belt" {
  set_time_limit(120s)
  tab = open_page(address: link)
  for race in races_on(day("2027-01-09")) {
    answer(tab, lanes.sorted_by(lane => race.runners[lane].belt.abs()))
    tab.press("enter")
  }

  expect tab.texts(css(".pass h2")) == ["Economy"]
  expect tab.texts(css(".pass dd"))[..2] == ["520 of 800", "5 of 8"]
}
