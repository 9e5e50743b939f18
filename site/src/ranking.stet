// The player's answer, which is built up one child at a time, and what it scores.
import json { Json }
import ./race { Lane, Race, lane_count, lanes }

pub const winner_points = 40
pub const pair_points = 10
pub const pair_count = 6
pub const full_points = 100

// The lanes that the player has picked so far, fastest first. Nobody is ranked twice.
pub type Ranking { pub readonly picks: List<Lane> }
  claim @picks.size <= lane_count
  // allow(slow-guard): The claim above keeps the list to four lanes.
  claim every a in 0..@picks.size {
    every b in 0..a { @picks[a] != @picks[b] }
  }

pub Ranking is Json

pub fn Ranking.new() -> Ranking { Ranking { picks: [] } }

// Returns none if a lane is repeated.
pub fn Ranking.of(picks: [Lane]) -> Ranking? {
  spec has_no_repeat = every a in 0..picks.size {
    every b in 0..a { picks[a] != picks[b] }
  }

  claim (result is not none) == (picks.size <= lane_count and has_no_repeat)
  claim if result is some(ranking) { ranking.picks == picks }

  if picks.size > lane_count { return none }
  for place, lane in picks {
    if picks[..place].has(lane) { return none }
  }

  Ranking { picks }
}

pub fn Ranking.is_complete(self) -> Bool { @picks.size == lane_count }

// The first place is 0.
pub fn Ranking.place_of(self, lane: Lane) -> Int? { @picks.find(lane) }

// Gives a child the next place. If she has a place already, she and those after her lose theirs.
// The last place fills itself, so a pick of the child who's in it only agrees, and changes nothing.
pub fn Ranking.toggle(edit self, lane: Lane) {
  claim if (old @picks).get(lane_count - 1) == lane {
    identical(self, old self)
  } else {
    @picks.has(lane) == not (old @picks).has(lane)
  }

  // A new pick takes the next place, and nobody else's place moves.
  claim if not (old @picks).has(lane) { @picks.get(old @picks.size) == lane }
  claim every place in 0..min(@picks.size, old @picks.size) { @picks[place] == (old @picks)[place] }

  // Taking a pick back leaves those who were ahead of her.
  claim if (old @picks).find(lane) is some(place) { @picks.size >= place }

  if @picks.get(lane_count - 1) == lane { return }
  if @picks.find(lane) is some(place) { return @picks.truncate(place) }
  @add(lane)

  // With three places filled, there's no choice about the last.
  if @picks.size == lane_count - 1 {
    if lanes.first_where(other => not @picks.has(other)) is some(last) { @add(last) }
  }
}

fn Ranking.add(edit self, lane: Lane) {
  proved require not @picks.has(lane)

  @picks.push(lane)
}

// How many of the six pairs of children were put the right way round.
pub fn Ranking.right_pairs(self, race: Race) -> Int {
  require @is_complete()
  spec speeds = @picks.map(lane => race.runners[lane].speed)
  claim result == lanes.sum(place => speeds[..place].count(ahead => ahead > speeds[place]))

  [a, b, c, d] = @picks.map(lane => race.runners[lane].speed) else never
  [a > b, a > c, a > d, b > c, b > d, c > d].count(is_right => is_right)
}

pub fn Ranking.has_winner(self, race: Race) -> Bool {
  claim result
    == (@picks.first() is some(first)
      and race.runners.all(runner => runner.speed <= race.runners[first].speed))

  @picks.first() == race.winner()
}

pub fn Ranking.points(self, race: Race) -> Int {
  require @is_complete()
  spec speeds = @picks.map(lane => race.runners[lane].speed)
  claim result == (if @has_winner(race) { 40 } else { 0 }) + 10 * @right_pairs(race)
  claim 0 <= result <= 100
  claim (result == 100) == (speeds[0] > speeds[1] > speeds[2] > speeds[3])

  // Naming the fastest child always beats missing her, however good the rest of the order is.
  claim if race.runners.all(runner => runner.speed <= speeds[0]) {
    result >= 70
  } else {
    result <= 50
  }

  bonus = if @has_winner(race) { winner_points } else { 0 }
  bonus + pair_points * @right_pairs(race)
}
