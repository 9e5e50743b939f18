import ./helpers/samples { Player, guesser, ranked, sample_race }

test "with no rounds, every share is as likely as another" {
  found = estimate([])
  expect found.chances.all(chance => chance.is_near(1.0 / 31.0, 1e-12))
  expect (found.low, found.share, found.high) == (15, 75, 135)
  expect found.reading() == :too_early
}

test "the chance of a ranking is worked out place by place" {
  // The speeds are 8, 7, 5 and 3, and 0.7020 * 0.8668 * 0.8808 is 0.5360.
  round = Round { race: sample_race(), ranking: ranked([1, 2, 0, 3]) }
  chance = chance_of(round, Eye { share: 100, anchor: :view }, 100.0)
  expect chance.is_near(0.96 * 0.5360 + 0.04 / 24.0, 0.001)
}

test "a player's share is found to within 15 points" {
  percent = each(0, 30, 60, 100, 135)
  player = Player { percent, removes_drift: each(false, true) }
  for seed in 0..5 {
    expect (estimate(player.play_many(16, seed)).share - percent).abs() <= 15
  }
}

test "the likely range holds the truth at least four times in five, even for a shaky player" {
  var hits = 0
  for seed in 0..100 {
    percent = 10 + 5 * (seed % 25)
    found = estimate(Player { percent, noise: 1.5 }.play_many(8, seed))
    if found.low <= percent <= found.high { hits += 1 }
  }

  expect hits >= 80
}

test "each kind of player gets the reading that fits" {
  expect estimate(Player { percent: 40 }.play_many(2, 1)).reading() == :too_early
  expect estimate(Player { percent: 40 }.play_many(3, 1)).reading() == :too_little
  expect estimate(Player { percent: 100 }.play_many(16, 1)).reading() == :about_right
  expect estimate(Player { percent: 140 }.play_many(16, 1)).reading() == :too_much
}

test "someone who guesses is seldom given a figure" {
  expect List.filled_by(40, seed => estimate(guesser.play_many(8, seed))).count(it => it.is_known())
    <= 4
}

test "one slip doesn't spoil the estimate" {
  slip = Round { race: sample_race(), ranking: ranked([3, 0, 2, 1]) }
  expect estimate(Player { percent: 100 }.play_many(8, 1) + [slip]).reading() == :about_right
}

test "only the last sixteen rounds count" {
  (early, late) = (Player { percent: 0 }.play_many(20, 1), Player { percent: 100 }.play_many(16, 2))
  expect estimate(early + late) == estimate(late)
  expect estimate(late) != estimate(late[1..])
}
