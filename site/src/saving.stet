// What's kept in the browser, and shared by its tabs.
import storage
import time { Date }
import ./journal { Journal }
import ./journey { Journey }
import ./logbook { Logbook, Receipt }
import ./round { Round }
import ./schedule { RaceIndex }

live saved_journal = storage.slot("journal", Journal())
live saved_flights = storage.slot("flights", Logbook())

pub live finished_flights = @saved_flights.value.finished()

pub fn trip() -> Journey { Journey.trip(@saved_journal.value) }

// Returns none if the flight has been finished, and has dropped out of the log.
pub fn flight_on(date: Date) -> Journey? {
  claim if result is some(journey) { journey.date == date }

  Journey.flight(try @saved_flights.value.flight_on(date), @saved_journal.value)
}

pub table Uncounted | message: Str {
  too_late          | "That race was already answered in another tab, so this answer isn’t counted."
  too_early         | "Your races were forgotten in another tab, so this answer isn’t counted."
}

// Saves the answer to a journey's next race, and gives the journey as that leaves it. Only a flight
// can refuse one.
pub fn record(journey: Journey, round: Round) -> Journey {
  date = journey.date else {
    change_journal(it => it.record(round))
    return trip()
  }

  flight = match log_answer(date, journey.rounds.size, round) {
    :counted(flown) => flown
    :too_late => fail Uncounted.too_late
    :too_early => fail Uncounted.too_early
  }

  tell_meter(round)
  Journey.flight(flight, @saved_journal.value)
}

fn tell_meter(round: Round) { change_journal(it => it.record_flown(round)) }

pub fn hand_in_pass(shown: [Round]) { change_journal(it => it.hand_in_pass(shown)) }

pub fn erase() {
  @saved_journal.set(Journal())
  @saved_flights.set(Logbook())
}

// Apart from `erase`, only these two may save anything, by the claims in app.stet. So keep each to
// its own slot, and a trip can't touch a flight.
fn change_journal(make_change: pure fn(edit Journal)) {
  @saved_journal.change(it => make_change(edit it))
}

fn log_answer(date: Date, index: RaceIndex, round: Round) -> Receipt {
  @saved_flights.change(it => it.record(date, index, round))
}
