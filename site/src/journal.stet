// What the page remembers of the player. Races are played in trips of eight.
import json { Json }
import ./estimate { estimate, most_rounds }
import ./eye { Share }
import ./round { Round, total_points }

pub const trip_length = 8

// `earlier` has the last rounds of past trips, and `best` is the most points that one of those
// trips scored.
//
// A flight's answer joins `earlier` too. To keep the order, the trip's rounds so far are copied
// there before it, and `settled` gets what the meter said after each of them.
pub type Journal {
  pub readonly trip: List<Round> = [],
  pub readonly earlier: List<Round> = [],
  pub readonly best: Int? = none,
  settled: List<Share?> = [],
}
  claim @trip.size <= trip_length and @earlier.size <= most_rounds
  claim @settled.size <= @trip.size

pub Journal is Json

pub fn Journal.new() -> Journal { Journal {} }

// Every round that's remembered, oldest first.
pub fn Journal.rounds(self) -> List<Round> {
  claim result == @remembered()

  @earlier + @trip[@settled.size..]
}

spec fn Journal.remembered(self) -> [Round] { @earlier + @trip[@settled.size..] }

// The meter's figure after each race of the trip.
pub fn Journal.readings(self) -> List<Share?> {
  claim result.size == @trip.size and result[..@settled.size] == @settled

  rounds = @rounds()
  @settled + List.filled_by(
    @trip.size - @settled.size,
    index => estimate(rounds[..=@earlier.size + index]).figure(),
  )
}

// The figure on the trip's pass. Unlike the meter's, it stays put when a flight is flown.
pub fn Journal.last_reading(self) -> Share? { try @readings().last() }

pub fn Journal.points(self) -> Int { total_points(@trip) }

pub fn Journal.is_trip_over(self) -> Bool {
  claim result == (@trip.size == 8)

  @trip.size == trip_length
}

// Whether `kept` is the end of `played`, with all the rounds that an estimate would look at.
spec fn keeps_latest(kept: [Round], played: [Round]) -> Bool {
  min(played.size, most_rounds) <= kept.size <= played.size
    and kept == played[played.size - kept.size..]
}

pub fn Journal.record(edit self, round: Round) {
  claim @trip == if old @is_trip_over() { [round] } else { old @trip + [round] }
  claim keeps_latest(@remembered(), old @remembered() + [round])
  claim (@best else 0) >= (old @best else 0)
  claim if old @is_trip_over() {
    @best == max(old @points(), old @best else 0)
  } else {
    @best == old @best
  }

  // Another tab may have finished the trip while this race was being watched.
  @close_trip()
  @trip.push(round)
}

// A flight's answer counts for the meter, and for nothing else here.
pub fn Journal.record_flown(edit self, round: Round) {
  claim @trip == old @trip and @best == old @best
  claim keeps_latest(@remembered(), old @remembered() + [round])
  claim @settled == old @readings()

  // A pass that has been earned keeps its list and its figure.
  claim if @readings() returns figures { figures == old @readings() }
  claim if @last_reading() returns figure { figure == (old @readings().last() else none) }

  rounds = @rounds() + [round]
  @settled = @readings()
  @earlier = latest(rounds)
}

// The player is done with the pass for the trip `shown`. Another tab may have played on since.
pub fn Journal.hand_in_pass(edit self, shown: [Round]) {
  claim if old @is_trip_over() and old @trip == shown {
    @trip.is_empty() and @best == max(old @points(), old @best else 0)
  } else {
    identical(self, old self)
  }

  claim keeps_latest(@remembered(), old @remembered())

  if @trip == shown { @close_trip() }
}

// Makes way for a new trip, if this one is over.
fn Journal.close_trip(edit self) {
  claim if not old @is_trip_over() { identical(self, old self) }
  claim if old @is_trip_over() {
    @trip.is_empty() and @best == max(old @points(), old @best else 0)
  }

  claim keeps_latest(@remembered(), old @remembered())

  if not @is_trip_over() { return }
  @best = max(@points(), @best else 0)
  @earlier = latest(@rounds())
  @settled = []
  @trip = []
}

fn latest(rounds: [Round]) -> List<Round> { rounds[max(0, rounds.size - most_rounds)..] }
