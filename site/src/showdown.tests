import ./motion { watching }
import ./samples { sample_race }

fn positions(ms: Ms) -> List<Int> {
  shot_at(sample_race(), 5000, ms).tracks.map(track => track.position)
}

test "braking begins from just what was showing" {
  expect shot_at(sample_race(), 5000, 0) == watching(sample_race(), 5000)
}

test "while a belt brakes, its child keeps her own speed along it" {
  before = shot_at(sample_race(), 5000, 0).tracks[1]
  after = shot_at(sample_race(), 5000, 600).tracks[1]
  expect after.markings - before.markings == -5 * 450
  expect after.position - before.position == 8 * 600 - 5 * 450
}

test "nobody leaves before the start" {
  expect [0, 1199, 1200, 2000, 2699, 2700].map(ms => call_at(ms))
    == [:braking, :braking, :ready, :set, :set, :go]
  expect positions(1200) == [11_000, 11_000, 11_000, 11_000]
  expect positions(2700) == [11_000, 11_000, 11_000, 11_000]
  expect positions(3700) == [16_000, 19_000, 18_000, 14_000]
}

test "the picture freezes as the winner reaches the line, and shows the places" {
  race = sample_race()
  expect finish_ms(race) == 2700 + 3465
  expect positions(6165) == [28_325, 38_720, 35_255, 21_395]
  expect positions(9000) == positions(6165)
  expect shot_at(race, 0, 6164).tracks.all(track => track.place is none)
  expect shot_at(race, 0, 6165).tracks.filter_map(track => track.place) == [2, 0, 1, 3]
}
