import json
import ./helpers/samples { Player, journal_of, sample_rounds }
import ./round { winners_spotted }

test "a trip adds up its points and its winners" {
  journal = journal_of(sample_rounds())
  expect journal.points() == 220 and winners_spotted(journal.trip) == 2
  expect not journal.is_trip_over() and journal.best is none
}

test "the ninth race begins a new trip, and the best score is kept" {
  [perfect, _, _, hopeless] = sample_rounds() else never
  var journal = journal_of(sample_rounds() + sample_rounds())
  expect journal.is_trip_over()
  for _ in 0..8 { journal.record(hopeless) }
  expect journal.points() == 0 and journal.best == 440
  journal.record(perfect)
  expect journal.points() == 100 and journal.best == 440
}

test "old rounds are dropped, oldest first" {
  rounds = Player { percent: 50 }.play_many(35, 1)
  expect journal_of(rounds).rounds() == rounds[16..]
}

test "a saved round with half a ranking isn't read" {
  text = json.encode(journal_of(sample_rounds()))
  expect json.try_decode<Journal>(text) == journal_of(sample_rounds())
  expect json.try_decode<Journal>(text.replace("[1,2,0,3]", "[1,2]")) is none
}

type Step = trip_race | flight_race | whole_flight | new_trip

test "however trips and flights are mixed, the meter and the trip agree with a plain history" (
  steps: List<Step>,
  seed: u8,
) {
  var journal = Journal(), history = List<Round>(), trip = List<Round>(), said = List<Share?>()
  var best: Int? = none
  for number, step in steps {
    player = Player { percent: 30 * (number % 5) }
    rounds = player.play_many(if step == :whole_flight { 8 } else { 1 }, 1000 * Int(seed) + number)
    if trip.size == 8 and step is :trip_race | :new_trip {
      best = max(best else 0, trip.sum(round => round.points()))
      (trip, said) = ([], [])
    }

    match step {
      :trip_race => {
        journal.record(rounds[0])
        history += rounds
        trip += rounds
        said.push(estimate(history).figure())
      }
      :flight_race | :whole_flight => {
        for round in rounds { journal.record_flown(round) }
        history += rounds
      }
      :new_trip => journal.hand_in_pass(journal.trip)
    }

    journal = json.decode<Journal>(json.encode(journal))
    expect estimate(journal.rounds()) == estimate(history)
    expect journal.trip == trip and journal.best == best and journal.readings() == said
    expect journal.last_reading() == (said.last() else none)
  }
}

test "a trip's readings outlast flights that push its races out of the meter" {
  (trip, flights) =
    (Player { percent: 20 }.play_many(9, 1), Player { percent: 100 }.play_many(24, 2))
  var journal = journal_of(trip[..4])
  for round in flights { journal.record_flown(round) }
  for round in trip[4..8] { journal.record(round) }
  expect journal.rounds() == flights[8..] + trip[4..8]
  expect journal.readings()[..4] == journal_of(trip[..4]).readings()
  expect journal.readings()[3] is some(0..=40) and journal.readings()[4] is some(90..=110)
  journal.record(trip[8])
  expect journal.rounds() == flights[12..] + trip[4..] and journal.readings().size == 1
}
