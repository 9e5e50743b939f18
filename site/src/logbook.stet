// What the page remembers of the player's flights. It's saved apart from the journal, so that
// nothing that's done on a trip can touch it.
import json { Json }
import time { Date }
import ./estimate { Estimate, estimate }
import ./round { Round, total_points }
import ./schedule { RaceIndex, flight_length }

pub const log_length = 60

pub type Answers = List<Round> where it.size <= flight_length

// A date's flight, as far as the player has got with it.
pub data Flight { date: Date, rounds: Answers }

pub fn Flight.is_finished(self) -> Bool { @rounds.size == flight_length }

pub fn Flight.points(self) -> Int { total_points(@rounds) }

// The player's eye, from this flight's races alone.
pub fn Flight.eye(self) -> Estimate { estimate(@rounds) }

// `dropped` has the dates of finished flights that the log had no more room for. They're kept so
// that those can't be flown again, from a tab that was left open or by setting the clock back.
pub type Logbook { flights: Map<Date, Answers> = Map(), dropped: List<Date> = [] }

pub Logbook is Json

pub fn Logbook.new() -> Logbook { Logbook {} }

// Returns none if the flight has been finished and dropped.
pub fn Logbook.flight_on(self, date: Date) -> Flight? {
  claim (result is none) == @dropped.has(date)
  claim if result is some(flight) {
    flight.date == date and flight.rounds == (@flights.get(date) else [])
  }

  if @dropped.has(date) { return none }
  Flight { date, rounds: @flights.get(date) else [] }
}

// An answer is too early if the races before it have been forgotten, in another tab.
pub type Receipt = counted(Flight) | too_late | too_early

spec fn Logbook.answer_count(self, date: Date) -> Int {
  if @dropped.has(date) { 8 } else { @flights.get(date)?.size else 0 }
}

pub fn Logbook.record(edit self, date: Date, index: RaceIndex, round: Round) -> Receipt {
  claim (result is :counted(_)) == (index == old @answer_count(date))
  claim (result is :too_late) == (index < old @answer_count(date))
  claim if result is :counted(flight) {
    flight.date == date
      and flight.rounds == ((old @flights).get(date) else []) + [round]
      and (@dropped.has(date) or @flights.get(date) == flight.rounds)
  } else {
    identical(self, old self)
  }

  // No race that has been answered ever comes open again, on any date.
  claim if result is :counted(_) { @answer_count(date) == index + 1 }
  claim every other: Date {
    other == date or @answer_count(other) == old @answer_count(other)
  }

  claim every other: Date {
    other == date or @dropped.has(other) or @flights.get(other) == (old @flights).get(other)
  }

  so_far = @flight_on(date) else return :too_late
  if index < so_far.rounds.size { return :too_late }
  if index > so_far.rounds.size { return :too_early }
  flight = Flight { date, rounds: so_far.rounds + [round] }
  @flights[date] = flight.rounds
  if flight.is_finished() and @finished().get(log_length) is some(earliest) {
    _ = @flights.swap_remove(earliest.date)
    @dropped.push(earliest.date)
  }

  :counted(flight)
}

// The latest date comes first.
pub fn Logbook.finished(self) -> List<Flight> {
  claim every flight in result {
    flight.rounds.size == 8 and @flights.get(flight.date) == flight.rounds
  }

  claim every row in 1..result.size {
    result[row - 1].date.day_number() >= result[row].date.day_number()
  }

  var log = List<Flight>()
  for date, rounds in @flights {
    if rounds.size == flight_length { log.push(Flight { date, rounds }) }
  }

  log.sort_by(flight => -flight.date.day_number())
  log
}

pub fn best_of(log: [Flight]) -> Flight? {
  claim (result is none) == log.is_empty()
  claim if result is some(best) {
    log.has(best) and every other in log {
      other.points() < best.points()
        or (other.points() == best.points() and other.date.day_number() >= best.date.day_number())
    }
  }

  log.min_by(flight => (-flight.points(), flight.date.day_number()))
}
