// What the page remembers of the player. Races are played in trips of eight.
import json { Json }
import ./estimate { most_rounds }
import ./round { Round }

pub const trip_length = 8

// `earlier` has the last rounds of past trips, and `best` is the most points that one of those
// trips scored.
pub type Journal {
  pub readonly trip: List<Round> = [],
  pub readonly earlier: List<Round> = [],
  pub readonly best: Int? = none,
}
  claim @trip.size <= trip_length and @earlier.size <= most_rounds

pub Journal is Json

pub fn Journal.new() -> Journal { Journal {} }

// Every round that's remembered, oldest first.
pub fn Journal.rounds(self) -> List<Round> { @earlier + @trip }

pub fn Journal.points(self) -> Int { @trip.sum(round => round.points()) }

pub fn Journal.winners_spotted(self) -> Int { @trip.count(round => round.has_winner()) }

pub fn Journal.is_trip_over(self) -> Bool {
  claim result == (@trip.size == 8)

  @trip.size == trip_length
}

// Whether `kept` is the end of `played`, with all the rounds that an estimate would look at.
spec fn keeps_latest(kept: [Round], played: [Round]) -> Bool {
  min(played.size, most_rounds) <= kept.size <= played.size
    and kept == played[played.size - kept.size..]
}

pub fn Journal.record(edit self, round: Round) {
  claim @trip == if old @is_trip_over() { [round] } else { old @trip + [round] }
  claim keeps_latest(@earlier + @trip, old @earlier + old @trip + [round])
  claim (@best else 0) >= (old @best else 0)
  claim if old @is_trip_over() {
    @best == max(old @points(), old @best else 0)
  } else {
    @best == old @best
  }

  // Another tab may have finished the trip while this race was being watched.
  @close_trip()
  @trip.push(round)
}

// The player is done with the pass for the trip `shown`. Another tab may have played on since.
pub fn Journal.hand_in_pass(edit self, shown: [Round]) {
  claim if old @is_trip_over() and old @trip == shown {
    @trip.is_empty() and @best == max(old @points(), old @best else 0)
  } else {
    identical(self, old self)
  }

  claim keeps_latest(@earlier + @trip, old @earlier + old @trip)

  if @trip == shown { @close_trip() }
}

// Makes way for a new trip, if this one is over.
fn Journal.close_trip(edit self) {
  claim if not old @is_trip_over() { identical(self, old self) }
  claim if old @is_trip_over() {
    @trip.is_empty() and @best == max(old @points(), old @best else 0)
  }

  claim keeps_latest(@earlier + @trip, old @earlier + old @trip)

  if not @is_trip_over() { return }
  rounds = @rounds()
  @best = max(@points(), @best else 0)
  @earlier = rounds[max(0, rounds.size - most_rounds)..]
  @trip = []
}
