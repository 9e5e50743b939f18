import ./helpers/samples { ranked, sample_race }

test "three picks settle the fourth" {
  var ranking = Ranking()
  ranking.toggle(2)
  ranking.toggle(0)
  expect ranking.picks == [2, 0] and not ranking.is_complete()
  ranking.toggle(3)
  expect ranking.picks == [2, 0, 3, 1] and ranking.is_complete()
}

test "picking a child again frees her place and those after it" {
  var ranking = ranked([2, 0, 3, 1])
  ranking.toggle(0)
  expect ranking.picks == [2]
  expect ranking.place_of(2) == 0 and ranking.place_of(0) is none
}

test "a lane can't be ranked twice" { expect Ranking.of([1, 2, 1]) is none }

test "a ranking scores 40 for the winner and 10 for each pair in the right order" {
  race = sample_race()
  expect ranked([1, 2, 0, 3]).points(race) == 100
  expect ranked([1, 3, 0, 2]).points(race) == 70
  expect ranked([2, 1, 0, 3]).points(race) == 50
  expect ranked([3, 2, 0, 1]).points(race) == 10
  expect ranked([3, 0, 2, 1]).points(race) == 0
}
