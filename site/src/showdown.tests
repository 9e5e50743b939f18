import random
import ./deal { deal }
import ./helpers/samples { count_strides, day, races_on, sample_race }
import ./motion { Pose, watching }

fn positions(ms: Ms) -> List<Int> {
  shot_at(sample_race(), 5000, ms).tracks.map(track => track.position)
}

test "braking begins from just what was showing" {
  expect shot_at(sample_race(), 5000, 0) == watching(sample_race(), 5000)
}

test "while a belt brakes, its child keeps her own speed along it" {
  before = shot_at(sample_race(), 5000, 0).tracks[1]
  after = shot_at(sample_race(), 5000, 600).tracks[1]
  expect after.markings - before.markings == -5 * 450
  expect after.position - before.position == 8 * 600 - 5 * 450
}

test "while the belts brake, each child strides at her own beat" {
  shots = List.filled_by(841, ms => shot_at(sample_race(), 5000, ms))
  expect lanes.map(lane => count_strides(shots.map(shot => shot.tracks[lane].pose)))
    == [1.25, 2.0, 1.75, 0.75]
}

test "nobody leaves before the start" {
  expect [0, 1199, 1200, 2000, 2699, 2700].map(ms => call_at(ms))
    == [:braking, :braking, :ready, :set, :set, :go]
  expect positions(1200) == [11_000, 11_000, 11_000, 11_000]
  expect positions(2700) == [11_000, 11_000, 11_000, 11_000]
  expect positions(3700) == [16_000, 19_000, 18_000, 14_000]
}

test "the picture freezes as the winner reaches the line, and shows the places" {
  race = sample_race()
  expect finish_ms(race) == 2700 + 3465
  expect positions(6165) == [28_325, 38_720, 35_255, 21_395]
  expect positions(9000) == positions(6165)
  expect shot_at(race, 0, 6164).tracks.all(track => track.place is none)
  expect shot_at(race, 0, 6165).tracks.filter_map(track => track.place) == [2, 0, 1, 3]
}

// The last pose is from a millisecond before the finish, when the winner is still running.
fn strides_to_finish(race: Race, lane: Lane) -> F64 {
  poses =
    List.filled_by(finish_ms(race) - go_ms, ms => shot_at(race, 5000, go_ms + ms).tracks[lane].pose)

  count_strides(poses) * F64(poses.size) / F64(poses.size - 1)
}

test "from the start to the finish, a faster child takes more strides" {
  (index, run_ms, strides) = each(
    (0, 3080, [3.0 + 2.0 / 3.0, 4.0 + 7.0 / 12.0, 7.0 + 1.0 / 3.0, 8.25]),
    (1, 4620, [4.125, 8.25, 5.5, 6.875]),
  )

  race = races_on(day("2027-01-09"))[index]
  expect finish_ms(race) == 2700 + run_ms
  for lane in lanes {
    expect strides_to_finish(race, lane).is_near(strides[lane], 0.000001)
  }
}

test "the winner of any race takes eight strides and a quarter" (seed: u16) {
  var rng = random.new(seed)
  race = deal(edit rng)
  expect strides_to_finish(race, race.winner()).is_near(8.25, 0.000001)
}

fn poses(watched_ms: Ms, ms: Ms) -> List<Pose> {
  shot_at(sample_race(), watched_ms, ms).tracks.map(track => track.pose)
}

test "everyone stands until the start, and at the finish the winner cheers and the rest hold still" {
  for ms in [1200, 1999, 2000, 2699] { expect poses(5000, ms).all(pose => pose == :standing) }
  expect poses(5000, 6165) == [:running(525), :cheering, :running(2775), :running(15)]
  expect poses(123, 9000) == poses(5000, 6165)
}
