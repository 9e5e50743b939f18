// Races and players that several tests share.
import random { Rng }
import time { Date }
import ../deal { deal }
import ../journal { Journal }
import ../logbook { Flight, Logbook }
import ../motion { Pose, stride_length }
import ../race { Lane, Race, Runner, lanes }
import ../ranking { Ranking }
import ../round { Round }
import ../schedule { scheduled_race }

// The player drifts at +2.
//
//     Lane  Child  Own  Belt  Floor  Seen  Place
//     0     Ada     +5    +4     +9    +7    3rd
//     1     Bisi    +8    -5     +3    +1    1st
//     2     Cleo    -7    +1     -6    -8    2nd
//     3     Dita    -3    -4     -7    -9    4th
pub fn sample_runners() -> List<Runner> {
  [
    Runner { child: :ada, speed: 5, heading: :forward, belt: 4, start: 20 },
    Runner { child: :bisi, speed: 8, heading: :forward, belt: -5, start: 40 },
    Runner { child: :cleo, speed: 7, heading: :backward, belt: 1, start: 60 },
    Runner { child: :dita, speed: 3, heading: :backward, belt: -4, start: 80 },
  ]
}

pub fn sample_race() -> Race {
  Race.of(sample_runners(), 2) else panic("the sample breaks a rule")
}

pub fn ranked(picks: [Lane]) -> Ranking { Ranking.of(picks) else panic("a lane is repeated") }

// A made-up player, written without the page's model of one. They see each child cross the view,
// take off `percent` of the motion of her belt's markings, and misjudge by about `noise`.
pub data Player { percent: Int, noise: F64 = 0.3, removes_drift: Bool = false }

pub const guesser = Player { percent: 100, noise: 1000.0 }

pub fn Player.play(self, race: Race, edit rng: Rng) -> Round {
  drift = if @removes_drift { 0 } else { race.drift }
  var guesses = List<F64>()
  for runner in race.runners {
    sign = if runner.heading == :forward { 1 } else { -1 }
    child = F64(sign * runner.speed + runner.belt - drift)
    markings = F64(runner.belt - drift)
    guesses.push(F64(sign) * (child - markings * F64(@percent) / 100.0) + @noise * rng.normal())
  }

  Round { race, ranking: ranked(lanes.sorted_by(lane => -guesses[lane])) }
}

// Plays races that are dealt at random.
pub fn Player.play_many(self, count: Int, seed: Int) -> List<Round> {
  var rng = random.new(seed), rounds = List<Round>()
  for _ in 0..count {
    race = deal(edit rng)
    rounds.push(@play(race, edit rng))
  }

  rounds
}

// The sample race with these answers, which score 100, 70, 50 and 0.
pub fn sample_rounds() -> List<Round> {
  answers: List<List<Lane>> = [[1, 2, 0, 3], [1, 3, 0, 2], [2, 1, 0, 3], [3, 0, 2, 1]]
  answers.map(picks => Round { race: sample_race(), ranking: ranked(picks) })
}

pub fn journal_of(rounds: [Round]) -> Journal {
  var journal = Journal()
  for round in rounds { journal.record(round) }
  journal
}

pub fn day(text: Str) -> Date { Date.parse(text) else panic("{text} isn't a date") }

pub fn races_on(date: Date) -> List<Race> {
  List.filled_by(8, index => scheduled_race(date, index).race)
}

// A flight's answers, one for each mark. ★ is the right order, ✓ is the winner and then the rest
// reversed, and ✗ is the reverse order. They score 100, 70 and 0.
pub fn flown(date: Date, marks: Str) -> List<Round> {
  var rounds = List<Round>()
  for mark in marks.chars {
    race = scheduled_race(date, rounds.size).race
    var picks = race.finishing_order()
    if mark == '✓' { picks[1..].reverse() }
    if mark == '✗' { picks.reverse() }
    rounds.push(Round { race, ranking: ranked(picks) })
  }

  rounds
}

pub fn logbook_of(flights: [Flight]) -> Logbook {
  var logbook = Logbook()
  for flight in flights {
    for index, round in flight.rounds { _ = logbook.record(flight.date, index, round) }
  }

  logbook
}

pub fn flight_of(date: Str, marks: Str) -> Flight {
  Flight { date: day(date), rounds: flown(day(date), marks) }
}

pub fn Player.fly(self, date: Date) -> Flight {
  var rng = random.new(date.day_number()), rounds = List<Round>()
  for race in races_on(date) { rounds.push(@play(race, edit rng)) }
  Flight { date, rounds }
}

// How many strides a child takes, given her pose at each millisecond.
pub fn count_strides(poses: [Pose]) -> F64 {
  var ticks = 0
  for ms in 1..poses.size {
    (:running(before), :running(after)) = (poses[ms - 1], poses[ms]) else panic("she isn't running")
    ticks += (after - before).floor_mod(stride_length)
  }

  F64(ticks) / F64(stride_length)
}
