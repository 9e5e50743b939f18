import random
import ./child { Child }
import ./estimate { estimate }
import ./helpers/hints { hints_in }
import ./helpers/samples { Player, ranked }
import ./race { lanes }
import ./round { Round }

// Plays the races that the setter chooses, and gives each round with the share that it was a trap
// for.
fn play_along(player: Player, count: Int, seed: Int) -> List<(Round, Share?)> {
  var rng = random.new(seed), played = List<(Round, Share?)>()
  for _ in 0..count {
    setting = set_race(estimate(played.map(((round, _)) => round)), edit rng)
    played.push((player.play(setting.race, edit rng), setting.trap_for))
  }

  played
}

test "the first race fools someone who ignores the belts, and nobody who subtracts half" {
  seed = each(0..20)
  expect not play_along(Player { percent: 0, noise: 0.0 }, 1, seed)[0].0.has_winner()
  expect play_along(Player { percent: 50, noise: 0.0 }, 1, seed)[0].0.has_winner()
}

test "the first race has a clear winner" {
  race = play_along(Player { percent: 0 }, 1, each(0..20))[0].0.race
  speeds = race.runners.map(runner => runner.speed).sorted()
  expect speeds[3] - speeds[2] >= 2
}

test "no trap is set before there's an estimate" {
  expect play_along(Player { percent: 30 }, 3, each(0..10)).all(((_, trap_for)) => trap_for is none)
}

test "one trip is enough to find a steady player's share" {
  percent = each(0, 25, 50, 75, 100, 130)
  played = play_along(Player { percent }, 8, each(0..3))
  expect (estimate(played.map(((round, _)) => round)).share - percent).abs() <= 10
}

test "about two races in three are traps, and the player falls into most of them" {
  player = Player { percent: each(10, 40, 70, 140), noise: 0.1, removes_drift: each(false, true) }
  traps = play_along(player, 43, 1).filter(((_, trap_for)) => trap_for is not none)
  expect 20 <= traps.size <= 33
  expect 4 * traps.count(((round, _)) => round.has_winner()) <= traps.size
}

test "about two races in three are traps at any figure, even where few orders allow one" {
  set_time_limit(120s)
  found = estimate(Player { percent: each(0, 40, 75, 95, 115, 150) }.play_many(16, 1))
  var rng = random.new(1), traps = 0
  for _ in 0..500 {
    if set_race(found, edit rng).trap_for is not none { traps += 1 }
  }

  expect 295 <= traps <= 355
}

test "a player who subtracts 25 points more escapes the trap" {
  found = estimate(Player { percent: 40 }.play_many(16, 1))
  var rng = random.new(each(0..10))
  setting = set_race(found, edit rng)
  share = setting.trap_for else return
  expect share == found.share
  expect Player { percent: share + 26, noise: 0.0 }.play(setting.race, edit rng).has_winner()
}

test "traps are set from the figure, even while 100% is in its likely range" {
  (seed, share) = each((0, 80), (17, 125), (7, 120))
  found = estimate(Player { percent: 100, noise: 1.0 }.play_many(3, seed))
  var rng = random.new(1), traps = Set<Int>()
  for _ in 0..10 {
    if set_race(found, edit rng).trap_for is some(trap_for) { traps.add(trap_for) }
  }

  expect traps == Set.of([share])
}

test "a perfect player still meets traps, and falls into none" {
  played = play_along(Player { percent: 100, noise: 0.0 }, 20, 1)
  expect played.count(((_, trap_for)) => trap_for is 80 | 120) >= 8
  expect played.all(((round, _)) => round.points() == 100)
}

// Traps for someone who subtracts too little tend to have a winner who runs against her belt, and
// the same way as the player. The setter has to turn on a player who relies on that.
test "favoring whoever runs against her belt and with the drift names at most 1 winner in 4" {
  set_time_limit(120s)
  var rng = random.new(1), wins = 0
  for _ in 0..20 {
    var rounds = List<Round>()
    for _ in 0..8 {
      race = set_race(estimate(rounds), edit rng).race
      picks = lanes.sorted_by(lane => {
        runner = race.runners[lane]
        (runner.heading.sign * runner.belt > 0, runner.heading.sign * race.drift < 0)
      })

      rounds.push(Round { race, ranking: ranked(picks) })
    }

    wins += rounds.count(round => round.has_winner())
  }

  expect wins <= 20 * 8 / 4
}

test "the setter's choice doesn't favor a lane, a child, a direction or a starting place" {
  set_time_limit(120s)

  // The sharper an estimate is, the more it matters how a tie between two children is broken.
  (percent, count) = each((50, 0), (50, 2), (50, 8), (0, 16), (150, 16))
  found = estimate(Player { percent }.play_many(count, 1))
  var rng = random.new(1), races = List<Race>(), by_lane = [0; 4], forward = 0
  for _ in 0..400 {
    race = set_race(found, edit rng).race
    races.push(race)
    by_lane[race.winner()] += 1
    if race.runners[race.winner()].heading == :forward { forward += 1 }
  }

  expect by_lane.all(wins => 70 < wins < 130) and 165 < forward < 235
  expect hints_in(races) == []
}

test "the setter weighs a race the same with other children, in other lanes and places" (
  seed: u32,
) {
  var rng = random.new(seed)
  found = estimate(Player { percent: rng.between(0, 150) }.play_many(8, seed))
  for _ in 0..20 {
    race = deal(edit rng)
    var runners = copy race.runners
    rng.shuffle(edit runners)
    for lane, child in rng.sample(Child.all, 4) {
      runners[lane].child = child
      runners[lane].start = rng.between(0, 100)
    }

    other = Race.of(runners, race.drift) else never
    expect information(other, found) == information(race, found)
    expect shares.all(share => is_trap(other, share) == is_trap(race, share))
  }
}
