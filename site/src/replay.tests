import ./helpers/samples { count_strides, day, races_on, sample_race }

// How far each child has moved across the view.
fn distances(replay: Replay) -> List<Int> {
  (first, later) = (Replay().shot(sample_race()), replay.shot(sample_race()))
  lanes.map(lane => later.tracks[lane].child_in_view() - first.tracks[lane].child_in_view())
}

test "with nothing subtracted, a replay is the race as it was seen, apart from the strides" {
  var replay = Replay()
  replay.advance(1000, 0)
  var seen = watching(sample_race(), 1000)
  for lane, phase in [1640, 2300, 2320, 2700] { seen.tracks[lane].pose = :running(phase) }
  expect replay.shot(sample_race()) == seen
}

test "a new share changes the children's speeds from then on" {
  var replay = Replay()
  replay.advance(1000, 50)
  expect distances(replay) == [6000, 4500, -7500, -6000]
  replay.advance(1000, 100)
  expect distances(replay) == [6000 + 5000, 4500 + 8000, -7500 - 7000, -6000 - 3000]
}

// Each lane's strides in 3,360 ms, with the slider wherever `share_at` puts it at each moment.
fn strides_of(race: Race, share_at: fn(Int) -> Share) -> List<F64> {
  var replay = Replay(), shots = List<Shot>()
  for ms in 0..=3360 {
    shots.push(replay.shot(race))
    replay.advance(1, share_at(ms))
  }

  lanes.map(lane => count_strides(shots.map(shot => shot.tracks[lane].pose)))
}

test "each child takes as many strides at 0% as at 100%, or while the slider is dragged" {
  race = races_on(day("2027-01-09"))[0]
  expect strides_of(race, _ => 0) == [4.0, 5.0, 8.0, 9.0]
  expect strides_of(race, _ => 100) == [4.0, 5.0, 8.0, 9.0]
  expect strides_of(race, ms => ms / 7 % 151) == [4.0, 5.0, 8.0, 9.0]
}

test "a child who is carried backward across the view still strides at her own beat" {
  race = races_on(day("2027-01-09"))[1]
  expect race.runners[3].heading == :backward and race.seen_velocity(3) == 1
  expect strides_of(race, _ => 0) == [3.0, 6.0, 4.0, 5.0]
}
