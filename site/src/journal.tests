import json
import ./samples { Player, journal_of, sample_rounds }

test "a trip adds up its points and its winners" {
  journal = journal_of(sample_rounds())
  expect journal.points() == 220 and journal.winners_spotted() == 2
  expect not journal.is_trip_over() and journal.best is none
}

test "the ninth race begins a new trip, and the best score is kept" {
  [perfect, _, _, hopeless] = sample_rounds() else never
  var journal = journal_of(sample_rounds() + sample_rounds())
  expect journal.is_trip_over()
  for _ in 0..8 { journal.record(hopeless) }
  expect journal.points() == 0 and journal.best == 440
  journal.record(perfect)
  expect journal.points() == 100 and journal.best == 440
}

test "old rounds are dropped, oldest first" {
  rounds = Player { percent: 50 }.play_many(35, 1)
  expect journal_of(rounds).rounds() == rounds[16..]
}

test "a saved round with half a ranking isn't read" {
  text = json.encode(journal_of(sample_rounds()))
  expect json.try_decode<Journal>(text) == journal_of(sample_rounds())
  expect json.try_decode<Journal>(text.replace("[1,2,0,3]", "[1,2]")) is none
}
