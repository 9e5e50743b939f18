// Deals races at random. Every lane, child and starting place is as likely as any other to go to
// the winner, so none of them is a hint.
import random { Rng }
import ./child { Child }
import ./race { Belt, Heading, Race, Runner, Speed, lane_count, lanes }

const speeds: List<Speed> = [3, 4, 5, 6, 7, 8, 9]
const belts: List<Belt> = [-5, -4, -3, -2, -1, 1, 2, 3, 4, 5]
const drifts: List<Belt> = [-3, -2, -1, 1, 2, 3]

// No child crosses the view faster than this.
pub const top_seen_speed = 13

// A child's place among the four, by how much her belt helps her.
pub type HelpPlace = most_hindered | next_most_hindered | next_most_helped | most_helped

// With `finishing`, the children at those places finish in that order.
pub fn deal(edit rng: Rng, finishing: [HelpPlace]? = none) -> Race {
  loop {
    drift = drifts[rng.below(drifts.size)]
    var runners = deal_runners(edit rng)
    if finishing is some(order) {
      // If two were helped alike, their lanes would have to settle their places.
      if are_any_helped_alike(runners) { continue }
      share_out_speeds(edit runners, order)
    }

    race = Race.of(runners, drift) else continue
    if is_watchable(race) { return race }
  }
}

fn are_any_helped_alike(runners: [Runner]) -> Bool {
  lanes.any(lane => runners[..lane].any(other => other.help() == runners[lane].help()))
}

fn share_out_speeds(edit runners: List<Runner>, order: [HelpPlace]) {
  by_help = lanes.sorted_by(lane => runners[lane].help())
  fastest_first = runners.map(runner => runner.speed).sorted().reversed()
  for finish, place in order { runners[by_help[Int(place)]].speed = fastest_first[finish] }
}

fn deal_runners(edit rng: Rng) -> List<Runner> {
  children = rng.sample(Child.all, lane_count)
  own_speeds = rng.sample(speeds, lane_count)
  belt_velocities = rng.sample(belts, lane_count)
  lanes.map(lane => Runner {
    child: children[lane],
    speed: own_speeds[lane],
    heading: Heading.all[rng.below(2)],
    belt: belt_velocities[lane],
    start: rng.between(25, 75),
  })
}

// Children run both ways, and nobody crosses the view too fast to follow.
//
// Flights are chosen by this too, so a change here or to `top_seen_speed` changes races that people
// have flown. To change only a trip's, add to `deal`.
pub fn is_watchable(race: Race) -> Bool {
  Heading.all.all(heading => race.runners.any(runner => runner.heading == heading))
    and lanes.all(lane => race.seen_velocity(lane).abs() <= top_seen_speed)
}
