import ./samples { sample_race }

// How far each child has moved across the view.
fn distances(replay: Replay) -> List<Int> {
  (first, later) = (Replay().shot(sample_race()), replay.shot(sample_race()))
  lanes.map(lane => later.tracks[lane].child_in_view() - first.tracks[lane].child_in_view())
}

test "with nothing subtracted, a replay is the race as it was seen" {
  var replay = Replay()
  replay.advance(1000, 0)
  expect replay.shot(sample_race()) == watching(sample_race(), 1000)
}

test "a new share changes the children's speeds from then on" {
  var replay = Replay()
  replay.advance(1000, 50)
  expect distances(replay) == [6000, 4500, -7500, -6000]
  replay.advance(1000, 100)
  expect distances(replay) == [6000 + 5000, 4500 + 8000, -7500 - 7000, -6000 - 3000]
}
