import json
import ./helpers/samples { day, flight_of, logbook_of, sample_rounds }

fn dates_in(log: [Flight]) -> List<Text> { log.map(flight => "{flight.date}") }

test "only the first answer to a race counts, and only in its turn" {
  (date, rounds) = (day("2027-01-09"), sample_rounds())
  var logbook = Logbook()
  expect logbook.record(date, 1, rounds[1]) == :too_early and logbook == Logbook()
  expect logbook.record(date, 0, rounds[0]) == :counted(Flight { date, rounds: rounds[..1] })
  expect logbook.record(date, 0, rounds[3]) == :too_late
  expect logbook.flight_on(date) == Flight { date, rounds: rounds[..1] }
}

test "the log has finished flights, latest first, and the earliest of a tie is best" {
  log = logbook_of([
    flight_of("2027-01-09", "★★★★✓✓✗✗"),
    flight_of("2027-01-07", "✗✗✓✓★★★★"),
    flight_of("2027-01-08", "★★★✗✗✗✗✗"),
    flight_of("2027-01-06", "★★★★★★★"),
  ]).finished()

  expect dates_in(log) == ["2027-01-09", "2027-01-08", "2027-01-07"]
  expect log.map(flight => flight.points()) == [540, 300, 540]
  expect best_of(log)?.date == day("2027-01-07") and best_of([]) is none
}

fn perfect_flight(days: Int) -> Flight {
  Flight { date: Date.from_day_number(20_000 + days), rounds: List.filled(8, sample_rounds()[0]) }
}

test "with 61 finished, the earliest date goes, whenever it was flown, and can't be flown again" {
  begun = Flight { date: perfect_flight(-1).date, rounds: sample_rounds() }
  (earliest, later) = (perfect_flight(0), List.filled_by(60, days => perfect_flight(60 - days)))
  var flights = [begun] + later
  flights.insert(each(0, 30, 61), earliest)
  var logbook = json.decode<Logbook>(json.encode(logbook_of(flights)))
  expect logbook.finished() == later and logbook.flight_on(begun.date) == begun
  expect logbook.flight_on(earliest.date) is none
  expect logbook.record(earliest.date, 0, earliest.rounds[0]) == :too_late
}

type Small = Int where 0 <= it <= 3

// A tab gives a run of answers to one of four flights, from wherever it takes the flight to be.
data Run { days: Small, from: RaceIndex, answer: Small }

test "a logbook agrees with a plain list of first answers, even as its log overflows" (
  runs: List<Run>,
) {
  padding = List.filled_by(58, days => perfect_flight(10 + days))
  var logbook = logbook_of(padding), model = List.filled(4, List<Round>())
  for run in runs {
    (date, round) = (perfect_flight(run.days).date, sample_rounds()[run.answer])
    for index in run.from..min(run.from + 5, 8) {
      is_first = model[run.days].size == index
      if is_first { model[run.days].push(round) }
      expect (logbook.record(date, index, round) is :counted(_)) == is_first
    }

    flights =
      List.filled_by(4, days => Flight { date: perfect_flight(days).date, rounds: model[days] })
    var log = (flights.filter(flight => flight.rounds.size == 8) + padding).reversed()
    log.truncate(60)
    expect logbook.finished() == log
  }
}
