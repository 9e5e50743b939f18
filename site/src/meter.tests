import test_tabs { css }
import ./estimate { estimate }
import ./eye { Share }
import ./helpers/page { answer, open_page, result_rows, shown_drift }
import ./helpers/samples { Player, guesser }

with test_tabs

const hardly_fooled = "The belts hardly fool you, so expect close races."
const fooled = "The rest you mistake for running, so expect races where a belt flatters someone."
const overcorrects = "You overcorrect, so expect races where the winner has a belt behind her."
const not_shown_yet = "Your races don’t yet show whether the belts fool you."

fn advice_at(share: Share, low: Share, high: Share) -> Text {
  advice(Estimate { chances: [], share, low, high, round_count: 3 })
}

test "the verdict changes at the edges of the figure and its range" {
  expect advice_at(100, 80, 120) == hardly_fooled and advice_at(90, 80, 95) == hardly_fooled
  expect advice_at(90, 75, 95) == fooled and advice_at(85, 70, 95) == fooled
  expect advice_at(110, 105, 125) == overcorrects
  expect advice_at(100, 75, 120) == not_shown_yet and advice_at(115, 100, 120) == not_shown_yet
}

test "no range that has 100% in it gets the words for being fooled or overcorrecting" {
  for low in 0..=100 by 5 {
    for high in 100..=150 by 5 {
      for share in low..=high by 5 {
        expect not [fooled, overcorrects].has(advice_at(share, low, high))
      }
    }
  }
}

test "there's no figure until three races have been run" {
  tab = open_page(rounds: Player { percent: 40 }.play_many(1, 1))
  expect tab.texts(css(".meter h2")) == ["2 more races to measure your eye"]
  answer(tab, [0, 1, 2, 3])
  expect tab.texts(css(".meter h2")) == ["1 more race to measure your eye"]
  expect tab.count(css(".likely")) == 0 and tab.count(css(".range")) == 0
  expect tab.texts(css(".meter p"))
    == ["Your rankings will show how much of a belt’s motion you really subtract."]
}

test "the meter gives the share and its range, and draws its tallest bar there" {
  rounds = Player { percent: 40 }.play_many(16, 1)
  (tab, found) = (open_page(rounds: rounds), estimate(rounds))
  expect 35 <= found.share <= 45
  expect tab.texts(css(".meter h2")) == ["You subtract about {found.share}% of a belt"]
  expect tab.texts(css(".range")) == ["likely {found.low}–{found.high}%"]
  expect tab.count(css(".likely")) == (found.high - found.low) / 5 + 1
  expect tab.attribute(css(".bar:nth-child({found.share / 5 + 1})"), "style") == "--height: 100%;"
  expect tab.attribute(css(".bar.exact"), "style") == "--height: 0%;"
  expect tab.has_text(css(".meter"), "expect races where a belt flatters someone")
}

test "someone who overcorrects is told so" {
  tab = open_page(rounds: Player { percent: 140 }.play_many(16, 1))
  expect tab.has_text(css(".meter"), "You overcorrect")
}

test "each steady player gets the advice that fits" {
  (percent, words) = each((40, fooled), (100, hardly_fooled), (140, overcorrects))
  tab = open_page(rounds: Player { percent }.play_many(16, 1))
  expect tab.texts(css(".meter p")) == [words]
  if percent == 100 {
    expect tab.texts(css(".meter h2")) == ["You subtract about 100% of a belt"]
    expect tab.texts(css(".range")) == ["likely 95–105%"]
  }
}

test "someone who guesses gets no figure and no range, and is told what to watch" {
  rounds = guesser.play_many(8, 1)
  (tab, found) = (open_page(rounds: rounds), estimate(rounds))
  expect (found.low, found.high) == (20, 140)
  expect tab.texts(css(".meter h2")) == ["No clear pattern yet"]
  expect tab.count(css(".likely")) == 0 and tab.count(css(".range")) == 0
  expect tab.texts(css(".meter p"))
    == ["Try watching how fast each child passes the arrows on her own belt."]
}

test "an exact but shaky player gets a figure after three races, and no verdict" {
  (seed, share, range) = each((0, 80, "65–100"), (17, 125, "95–145"), (7, 105, "70–140"))
  tab = open_page(rounds: Player { percent: 100, noise: 1.0 }.play_many(3, seed))
  expect tab.texts(css(".meter h2")) == ["You subtract about {share}% of a belt"]
  expect tab.texts(css(".range")) == ["likely {range}%"]
  expect tab.texts(css(".meter p")) == [not_shown_yet]
}

test "a trap is owned up to afterward, and its decoy does seem fastest at that share" {
  rounds = Player { percent: 40 }.play_many(16, 1)
  tab = open_page(rounds: rounds)
  tab.click("New trip")
  var traps = 0
  for _ in 0..4 {
    share = tab.texts(css(".meter h2"))[0].words().list()[3].replace("%", "").to_int() else never
    expect tab.count(css(".trap")) == 0
    answer(tab, [0, 1, 2, 3])
    if tab.texts(css(".trap")) is [note] {
      traps += 1
      (rows, drift) = (result_rows(tab), shown_drift(tab))
      decoy = rows.max_by(
        row => (100 * row.seen - share * (row.belt - drift)) * row.own / row.own.abs()
      ) else never
      expect decoy != rows[0]
      expect note.ends_with(
        "subtracts {share}% of a belt, {decoy.name} seems faster than {rows[0].name}."
      )
    }

    tab.click("Next race")
  }

  expect traps > 0
}
