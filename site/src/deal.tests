import random
import ./helpers/hints { hints_in }

test "children run both ways, at a pace that can be followed" (seed: u32) {
  var rng = random.new(seed)
  race = deal(edit rng)
  expect 1 <= race.runners.count(runner => runner.heading == :forward) <= 3
  expect race.runners.all(runner => (runner.floor_velocity() - race.drift).abs() <= 13)
}

test "the winner is as likely to be in any lane, and to be any child" {
  var rng = random.new(1), by_lane = [0; 4], by_child = [0; 8]
  for _ in 0..4000 {
    race = deal(edit rng)
    by_lane[race.winner()] += 1
    by_child[Int(race.runners[race.winner()].child)] += 1
  }

  expect by_lane.all(wins => 900 < wins < 1100)
  expect by_child.all(wins => 420 < wins < 580)
}

test "a child's lane, looks, direction and starting place say nothing of her speed" {
  var rng = random.new(1), races = List<Race>()
  for _ in 0..4000 { races.push(deal(edit rng)) }
  expect hints_in(races) == []
}

test "a race that's dealt for an order finishes in it, by how much each belt helps" (seed: u32) {
  var rng = random.new(seed), order: List<HelpPlace> = HelpPlace.all
  rng.shuffle(edit order)
  race = deal(edit rng, finishing: order)
  helps = race.finishing_order().map(lane => {
    runner = race.runners[lane]
    runner.floor_velocity() * runner.heading.sign - runner.speed
  })

  expect helps.map(help => helps.count(other => other < help)) == order.map(place => Int(place))
  expect is_watchable(race)
}
