import test_tabs { css }
import ./estimate { estimate }
import ./helpers/page { answer, open_page, pick, store_rounds }
import ./helpers/samples { Player, flight_of, guesser, sample_rounds }

with test_tabs

expect [0, 390, 400, 550, 560, 710, 720, 800].map(points => cabin(points)[0])
  == ['S', 'S', 'E', 'E', 'B', 'B', 'F', 'F']

test "the eighth race leads to a boarding pass, and then to a new trip" {
  tab = open_page(rounds: Player { percent: 40 }.play_many(7, 1))
  answer(tab, [0, 1, 2, 3])
  tab.click("Get your boarding pass")
  expect tab.texts(css(".pass dd"))[0] == "{tab.texts(css(".score strong"))[0]} of 800"
  share = tab.texts(css(".pass dd"))[2]
  expect tab.is_visible("You subtract about {share} of a belt")
  expect tab.texts(css("tbody td:nth-child(5)")) is ["–", "–", .., last] and last == share

  tab.click("New trip")
  expect tab.texts(css(".score")) == ["0 points"] and tab.count(css(".pass")) == 0
  expect tab.is_visible("You subtract about {share} of a belt")
  tab.reload()
  expect tab.texts(css(".progress [aria-current]")) == ["1"]
}

test "the pass is still there after a reload, with every race of the trip" {
  tab = open_page(rounds: sample_rounds() + sample_rounds())
  expect tab.texts(css(".pass h2")) == ["Economy"]
  expect tab.texts(css(".pass dd"))[..2] == ["440 of 800", "4 of 8"]
  expect tab.count(css(".best")) == 0
  expect tab.texts(css("tbody td:nth-child(2)")) == List.filled(8, Text("Bisi"))
  expect tab.texts(css("tbody td:nth-child(3)"))[4..] == ["Bisi", "Bisi", "Cleo", "Dita"]
  expect tab.texts(css("tbody td:nth-child(4)"))[4..] == ["100", "70", "50", "0"]
}

test "only a higher score is a new best" {
  (mixed, perfect) = (sample_rounds() + sample_rounds(), List.filled(8, sample_rounds()[0]))
  expect open_page(rounds: mixed + perfect).texts(css(".best")) == ["New best"]
  expect open_page(rounds: perfect + mixed).texts(css(".best")) == ["Your best is 800"]
  expect open_page(rounds: mixed + mixed).texts(css(".best")) == ["Your best is 440"]
}

test "the result can be copied" {
  tab = open_page(rounds: Player { percent: 100, noise: 0.0 }.play_many(8, 1))
  share = tab.texts(css(".pass dd"))[2]
  tab.click("Copy my result")
  expect tab.copied()
    == "Who Is Really Running ★★★★★★★★ 800/800. I subtract about {share} of a belt."
  expect tab.is_visible("Copied your result.")
}

test "an unclear estimate has no figure on the pass, in its list or in what's copied" {
  tab = open_page(rounds: guesser.play_many(8, 1))
  expect tab.texts(css(".pass dd"))[2] == "–"
  expect tab.texts(css("tbody td:nth-child(5)")) == List.filled(8, Text("–"))
  tab.click("Copy my result")
  expect tab.copied() == "Who Is Really Running ✗✗✗✗✗✓✗✗ 210/800."
}

test "a double click on the way to the pass doesn't throw it away" {
  tab = open_page(rounds: Player { percent: 40 }.play_many(7, 1))
  answer(tab, [0, 1, 2, 3])
  tab.double_click("Get your boarding pass")
  expect tab.count(css(".pass")) == 1
}

test "a second Enter on the way to the pass doesn't throw it away" {
  tab = open_page(rounds: Player { percent: 40 }.play_many(7, 1))
  answer(tab, [0, 1, 2, 3])
  for _ in 0..2 { tab.press("enter") }
  expect tab.count(css(".pass")) == 1
}

test "however the pass is reached, no key hands it in until the player has moved to New trip" {
  set_time_limit(120s)
  tab = open_page(rounds: Player { percent: 40 }.play_many(7, 1))
  answer(tab, [0, 1, 2, 3])
  match each("result", "replay", "reload") {
    "reload" => tab.reload()
    way => {
      if way == "replay" { tab.click("Replay") }
      tab.press_in("Get your boarding pass", "space")
    }
  }

  for key in ["enter", "space", "escape", "1", "2", "3", "4", "c", "s", "r", "p", "enter"] {
    tab.press(key)
    expect tab.count(css(".pass")) == 1
  }

  // The first Tab goes to the notice, since P has paused the picture.
  tab.press("tab")
  expect tab.is_focused("Paused")
  for _ in 0..3 {
    if not tab.is_focused("New trip") { tab.press("tab") }
  }

  tab.press("enter")
  expect tab.texts(css(".progress [aria-current]")) == ["1"]
}

test "the pass takes the focus on the way from a trip's to a flight's, and back" {
  tab = open_page(rounds: sample_rounds() + sample_rounds(), flights: [
    flight_of("2027-03-01", "★★★★★★★★"),
  ])

  for button in ["Today’s flight", "Back to my trip"] {
    tab.click(button)
    expect tab.is_focused(css(".pass"))
  }
}

test "the list shows the estimate moving as the player improves" {
  rounds = Player { percent: 0 }.play_many(8, 1) + Player { percent: 100 }.play_many(16, 2)
  shown = open_page(rounds: rounds).texts(css("tbody td:nth-child(5)"))
  expect shown == List.filled_by(8, race => share_in_words(estimate(rounds[..17 + race]).figure()))
  expect shown[7] == "100%" and shown[0] != shown[7]
}

test "going on in an old tab doesn't take away the pass that's being earned in another" {
  old_tab = open_page(rounds: Player { percent: 40 }.play_many(6, 1))
  answer(old_tab, [0, 1, 2, 3])
  tab = open_page()
  pick(tab, [0, 1, 2])
  tab.click("Stop the belts")
  old_tab.click("Next race")
  tab.click("Skip")
  expect tab.texts(css(".actions .primary")) == ["Get your boarding pass"]
  tab.reload()
  expect tab.count(css(".pass")) == 1
}

// Each tab stops the belts, skips to the finish and goes on. These are the orders in which those
// steps can come, as the tab that takes each one. Tab 0 is whichever answers first.
fn interleavings() -> List<List<Int>> {
  List
    .filled_by(64, bits => List.filled_by(6, step => (bits >> step) & 1))
    .filter(order => order[0] == 0 and order.sum() == 3)
}

test "however two tabs take turns, the one that answers the eighth race gets that trip's pass" {
  set_time_limit(120s)
  played = (sample_rounds() + sample_rounds())[..each(6, 7)]
  tabs = [open_page(rounds: played), open_page()]
  var steps = [0, 0], won = [0, 0]
  for turn in interleavings()[each(0..10)] {
    tab = tabs[turn]
    match steps[turn] {
      0 => for key in ["1", "2", "3", "enter"] { tab.press(key) }
      1 => {
        tab.press("s")
        won[turn] = tab.texts(css(".points"))[0].to_int() else never
      }
      else => tab.press("enter")
    }

    steps[turn] += 1
  }

  eighth = 7 - played.size
  points = played.sum(round => round.points()) + won[..=eighth].sum()
  expect tabs[eighth].texts(css(".pass dd")).first() == "{points} of 800"
}

test "handing in an old pass doesn't end a later trip, whose own pass is shown instead" {
  (mixed, perfect) = (sample_rounds() + sample_rounds(), List.filled(8, sample_rounds()[0]))
  tab = open_page(rounds: mixed)
  store_rounds(tab, mixed + perfect)
  tab.click("New trip")
  expect tab.texts(css(".pass dd")).first() == "800 of 800"
}
