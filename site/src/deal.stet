// Deals races at random. Every lane, child and starting place is as likely as any other to go to
// the winner, so none of them is a hint.
import random { Rng }
import ./child { Child }
import ./race { Belt, Heading, Lane, Race, Runner, Speed, lane_count, lanes }

const speeds: List<Speed> = [3, 4, 5, 6, 7, 8, 9]
const belts: List<Belt> = [-5, -4, -3, -2, -1, 1, 2, 3, 4, 5]
const drifts: List<Belt> = [-3, -2, -1, 1, 2, 3]

pub fn deal(edit rng: Rng) -> Race {
  loop {
    drift = drifts[rng.below(drifts.size)]
    race = Race.of(deal_runners(edit rng), drift) else continue
    if is_watchable(race) { return race }
  }
}

// A child's place by how much her belt helps her, from the most hindered to the most helped.
pub type HelpPlace = Lane

// Deals a race in which the children at these places finish in this order. No two are helped alike,
// since their lanes would then have to settle their places.
pub fn deal_finishing(order: [HelpPlace], edit rng: Rng) -> Race {
  loop {
    drift = drifts[rng.below(drifts.size)]
    var runners = deal_runners(edit rng)
    if Set.of(runners.map(runner => runner.help())).size < lane_count { continue }
    by_help = lanes.sorted_by(lane => runners[lane].help())
    fastest_first = runners.map(runner => runner.speed).sorted().reversed()
    for finish, place in order { runners[by_help[place]].speed = fastest_first[finish] }
    race = Race.of(runners, drift) else continue
    if is_watchable(race) { return race }
  }
}

fn deal_runners(edit rng: Rng) -> List<Runner> {
  children = rng.sample(Child.all, lane_count)
  own_speeds = rng.sample(speeds, lane_count)
  belt_velocities = rng.sample(belts, lane_count)
  lanes.map(lane => Runner {
    child: children[lane],
    speed: own_speeds[lane],
    heading: Heading.all[rng.below(2)],
    belt: belt_velocities[lane],
    start: rng.between(25, 75),
  })
}

// Children run both ways, and nobody crosses the view too fast to follow.
pub fn is_watchable(race: Race) -> Bool {
  Heading.all.all(heading => race.runners.any(runner => runner.heading == heading))
    and lanes.all(lane => race.seen_velocity(lane).abs() <= 13)
}
