// A race: four children, each on a walkway of her own, and the walkway that the player stands on.
// A velocity is a speed with a sign, and is positive toward the right.
import json { Json }
import ./child { Child }

pub const lane_count = 4
pub const least_speed = 3
pub const top_speed = 9
pub const top_belt_speed = 5

// Lane 0 is the farthest from the player.
pub type Lane = Int where 0 <= it < lane_count
pub type Speed = Int where least_speed <= it <= top_speed

// No belt stands still.
pub type Belt = Int where -top_belt_speed <= it <= top_belt_speed and it != 0

// Where a child is first seen, as a percentage of the way across the view.
pub type Start = Int where 0 <= it <= 100

pub table Heading | sign: Int {
  forward         | 1
  backward        | -1
}

pub Heading is Json

pub data Runner { child: Child, speed: Speed, heading: Heading, belt: Belt, start: Start = 50 }
pub Runner is Json

pub fn Runner.own_velocity(self) -> Int {
  claim result == if @heading == :forward { @speed } else { -@speed }

  @heading.sign * @speed
}

pub fn Runner.floor_velocity(self) -> Int { @own_velocity() + @belt }

// How much her belt adds to her speed over the floor. It's negative if the belt hinders her.
pub fn Runner.help(self) -> Int { @heading.sign * @belt }

// `drift` is the velocity of the player's own belt.
pub type Race { pub readonly runners: List<Runner>, pub readonly drift: Belt }
  claim @runners.size == lane_count
  // No two children have the same speed of their own, even if they run opposite ways.
  claim every a in 0..lane_count {
    every b in 0..a { @runners[a].speed != @runners[b].speed }
  }
  claim every a in 0..lane_count {
    every b in 0..a { @runners[a].child != @runners[b].child }
  }
  // All five belts differ. One that matched the player's would seem to stand still.
  claim every a in 0..lane_count {
    @runners[a].belt != @drift and every b in 0..a { @runners[a].belt != @runners[b].belt }
  }

pub Race is Json

fn are_distinct(a: Runner, b: Runner) -> Bool {
  a.speed != b.speed and a.child != b.child and a.belt != b.belt
}

// Returns none if these runners would break a rule of the race.
pub fn Race.of(runners: [Runner], drift: Belt) -> Race? {
  spec is_fair = runners.size == lane_count and every a in 0..lane_count {
    runners[a].belt != drift and every b in 0..a {
      runners[a].speed != runners[b].speed
        and runners[a].child != runners[b].child
        and runners[a].belt != runners[b].belt
    }
  }

  claim (result is not none) == is_fair
  claim if result is some(race) { race.runners == runners and race.drift == drift }

  if runners.size != lane_count { return none }
  for lane, runner in runners {
    if runner.belt == drift { return none }
    if runners[..lane].any(other => not are_distinct(runner, other)) { return none }
  }

  Race { runners, drift }
}

pub const lanes: List<Lane> = [0, 1, 2, 3]

// How fast a child crosses the player's view.
pub fn Race.seen_velocity(self, lane: Lane) -> Int { @runners[lane].floor_velocity() - @drift }

// The lanes in the order that their children would finish on solid floor.
pub fn Race.finishing_order(self) -> List<Lane> {
  claim is_permutation(result, lanes)
  claim every place in 1..lane_count {
    @runners[result[place - 1]].speed > @runners[result[place]].speed
  }

  lanes.sorted_by(lane => -@runners[lane].speed)
}

pub fn Race.winner(self) -> Lane {
  claim every lane in 0..lane_count {
    lane == result or @runners[lane].speed < @runners[result].speed
  }

  @finishing_order()[0]
}
