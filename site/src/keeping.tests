// What the player has earned stays as it was, whatever they play next.
import test_tabs { BrowserTab, css }
import ./helpers/page { clock_at, noon, open_page, play, whereabouts }
import ./helpers/samples { Player, day, flight_of, flown, guesser, sample_rounds }

with test_tabs
with Clock = clock_at(noon)

fn fly_perfectly_and_return(tab: BrowserTab) {
  tab.click("Today’s flight")
  play(tab, flown(day("2027-01-09"), "★★★★★★★★"))
  expect tab.texts(css(".pass dd"))[0] == "800 of 800"
  tab.click("Back to my trip")
}

// What a trip's pass says that the player subtracts, and then what its list's last row says.
fn figures(tab: BrowserTab) -> List<Text> {
  tab.texts(css(".pass dl > :last-child dd, tbody tr:last-child td:nth-child(5)"))
}

fn copy_result(tab: BrowserTab) -> Text {
  tab.click("Copy my result")
  tab.copied() else panic("nothing was copied")
}

test "a trip's pass keeps its figure after a flight, while the meter moves on" {
  set_time_limit(120s)
  tab = open_page(rounds: Player { percent: 40, noise: 0.6 }.play_many(8, 284))
  expect figures(tab) == ["40%", "40%"]
  fly_perfectly_and_return(tab)
  for _ in 0..2 {
    expect figures(tab) == ["40%", "40%"]
    expect copy_result(tab).ends_with(" 450/800. I subtract about 40% of a belt.")
    expect tab.texts(css(".meter h2")) == ["You subtract about 85% of a belt"]
    tab.reload()
  }
}

test "a trip's pass that has no figure doesn't get one from a flight" {
  set_time_limit(120s)
  tab = open_page(rounds: guesser.play_many(8, 1))
  fly_perfectly_and_return(tab)
  expect tab.texts(css(".meter h2")) == ["You subtract about 105% of a belt"]
  expect figures(tab) == ["–", "–"]
  expect copy_result(tab) == "Who Is Really Running ✗✗✗✗✗✓✗✗ 210/800."
}

test "a flight before a trip's eighth race counts in its last row and on its pass alike" {
  set_time_limit(120s)
  trip = guesser.play_many(8, 1)
  tab = open_page(rounds: trip[..7])
  fly_perfectly_and_return(tab)
  play(tab, trip[7..])
  [on_pass, in_list] = figures(tab) else never
  expect on_pass == in_list and tab.texts(css("tbody td:nth-child(5)"))[6] == "–"
  expect tab.texts(css(".meter h2")) == ["You subtract about {on_pass} of a belt"]
  expect copy_result(tab).ends_with("/800. I subtract about {on_pass} of a belt.")
}

// All that's on the pass that's showing, in its list and in what's copied from it.
fn read_pass(tab: BrowserTab) -> List<Text> {
  expect tab.count(css(".pass")) == 1
  tab.texts(css(".pass, tbody tr")) + [copy_result(tab)]
}

// The trip's pass, and then that of yesterday's flight.
fn read_passes(tab: BrowserTab) -> List<Text> {
  of_trip = read_pass(tab)
  tab.visit("/?flight=2027-01-08")
  of_flight = read_pass(tab)
  tab.click("Back to my trip")
  of_trip + of_flight
}

type Errand = fly_here | fly_in_other_tab | reload | decline_to_forget

test "whatever the player does short of handing it in or forgetting, a pass stays as it was earned" {
  set_time_limit(120s)
  yesterday = Player { percent: 20 }.fly(day("2027-01-08"))
  other_tab = open_page(address: "/?flight=2027-01-09", flights: [yesterday])
  tab = open_page(rounds: Player { percent: 20 }.play_many(16, 1))
  earned = read_passes(tab)

  // These answers are far from the trip's, so that they move the meter.
  today = Player { percent: 130 }.fly(day("2027-01-09")).rounds
  var answered = 0
  for errand in [each(Errand.fly_here, Errand.fly_in_other_tab), Errand.all[each(0..4)]] {
    match errand {
      :fly_here | :fly_in_other_tab => {
        flier = if errand == :fly_here { tab } else { other_tab }
        if errand == :fly_here { tab.click("Today’s flight") } else { other_tab.reload() }
        play(flier, today[answered..answered + 2])
        answered += 2
        if errand == :fly_here { tab.click("Back to my trip") }
      }
      :reload => tab.reload()
      :decline_to_forget => for button in [
        "How to play", "Forget my races", "Cancel", "Back to the race",
      ] {
        tab.click(button)
      }
    }

    expect read_passes(tab) == earned
  }
}

test "a whole trip and the start of the next leave finished and unfinished flights as they were" {
  set_time_limit(120s)
  tab = open_page(flights: [flight_of("2027-01-08", "★★★★✓✓✗✗"), flight_of("2027-01-09", "★✓★")])
  saved = tab.stored(:local, "flights")
  answers = sample_rounds() + sample_rounds()
  play(tab, answers[..7])
  other_tab = open_page()
  play(tab, answers[7..])
  expect tab.count(css(".pass")) == 1
  if each("New trip", "a ninth answer") == "New trip" {
    tab.click("New trip")
    expect whereabouts(tab) == "1, 0 points"
  } else {
    play(other_tab, answers[..1])
    expect whereabouts(other_tab).starts_with("2, ")
  }

  expect tab.stored(:local, "flights") == saved
  for _ in 0..2 {
    tab.click("My flights")
    expect tab.texts(css("dialog tbody tr")) is [row]
      and row.starts_with("2027-01-08 Best ★★★★✓✓✗✗ 540 ")
    tab.click(css("dialog button", text: "Today’s flight"))
    expect whereabouts(tab) == "Flight of 2027-01-09, 4, 270 points"
    tab.visit("/")
  }
}
