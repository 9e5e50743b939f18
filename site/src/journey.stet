// A trip or a flight, as far as the player has got with it. The two differ only as this file says,
// in how an answer is saved, and in a few words and buttons.
import time { Date }
import ./eye { Share }
import ./journal { Journal, trip_length }
import ./logbook { Flight }
import ./ranking { full_points }
import ./round { Round }
import ./schedule { flight_length, scheduled_race }
import ./setter { Setting }

pub table Kind | length: Int   | races_label: Str {
  trip         | trip_length   | "This trip’s races"
  flight       | flight_length | "This flight’s races"
}

pub fn Kind.most_points(self) -> Int { @length * full_points }

// `rounds` are the races that have been answered. A flight has the journal too, for the meter.
pub type Journey {
  pub readonly kind: Kind,
  pub readonly date: Date?,
  pub readonly rounds: List<Round>,
  pub readonly journal: Journal,
}
  claim (@kind == :flight) == (@date is not none)
  claim @rounds.size <= @kind.length

pub fn Journey.trip(journal: Journal) -> Journey {
  claim result.date is none and result.rounds == journal.trip and result.journal == journal

  Journey { kind: :trip, date: none, rounds: journal.trip, journal }
}

pub fn Journey.flight(flight: Flight, journal: Journal) -> Journey {
  claim result.date == flight.date and result.rounds == flight.rounds and result.journal == journal

  Journey { kind: :flight, date: flight.date, rounds: flight.rounds, journal }
}

pub fn Journey.is_over(self) -> Bool {
  claim result == (@rounds.size == 8)

  @rounds.size == @kind.length
}

// A flight's first unanswered race, or its last to go behind its pass. A trip's races are set as
// they come, so it has none.
pub fn Journey.fixed_race(self) -> Setting? {
  claim (result is none) == (@kind == :trip)
  claim if @date is some(date) and @rounds.size < 8 { result == scheduled_race(date, @rounds.size) }

  scheduled_race(try @date, min(@rounds.size, flight_length - 1))
}

// All that's on a boarding pass, and in what's copied from it. `best` is the score to beat.
pub data Pass { kind: Kind, date: Date?, rounds: List<Round>, figure: Share?, best: Int? }

// A flight's pass has its eye from its own races alone, and no score to beat.
pub fn Journey.pass(self) -> Pass {
  claim result.kind == @kind and result.date == @date and result.rounds == @rounds

  (figure, best): (Share?, Int?) = if @date is some(date) {
    (Flight { date, rounds: @rounds }.eye().figure(), none)
  } else {
    (@journal.last_reading(), @journal.best)
  }

  Pass { kind: @kind, date: @date, rounds: @rounds, figure, best }
}
