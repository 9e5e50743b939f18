import json
import ./helpers/samples { sample_race, sample_runners }

test "a child's velocity over the floor is her own plus the belt's" {
  race = sample_race()
  expect race.runners.map(runner => runner.floor_velocity()) == [9, 3, -6, -7]
  expect lanes.map(lane => race.seen_velocity(lane)) == [7, 1, -8, -9]
}

test "children finish by their own speed, whichever way they ran" {
  expect sample_race().finishing_order() == [1, 2, 0, 3]
  expect sample_race().winner() == 1
}

test "equal speeds are refused, even in opposite directions" {
  var runners = sample_runners()
  runners[3].speed = 5
  expect Race.of(runners, 2) is none
}

test "a race needs four different children on five different belts" {
  var twins = sample_runners(), same_belts = sample_runners()
  twins[2].child = :ada
  same_belts[2].belt = 4
  expect Race.of(twins, 2) is none
  expect Race.of(same_belts, 2) is none
  expect Race.of(sample_runners(), -5) is none
  expect Race.of(sample_runners()[..3], 2) is none
}

test "a saved race that breaks a rule isn't read" {
  text = json.encode(sample_race())
  expect json.try_decode<Race>(text) == sample_race()
  expect json.try_decode<Race>(text.replace(`"speed":8`, `"speed":7`)) is none
  expect json.try_decode<Race>(text.replace(`"belt":1`, `"belt":0`)) is none
}
