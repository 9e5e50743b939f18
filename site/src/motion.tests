import ./helpers/samples { sample_race }

test "after a second, each child has moved by her own speed plus her belt's" {
  shot = watching(sample_race(), 1000)
  expect shot.tracks.map(track => track.position) == [17_800, 20_600, 20_400, 28_200]
  expect shot.tracks.map(track => track.markings) == [4000, -5000, 1000, -4000]
  expect shot.camera == 2000
}

test "the view drifts with the player's belt" {
  shot = watching(sample_race(), 1000)
  expect shot.tracks.map(track => track.child_in_view()) == [15_800, 18_600, 18_400, 26_200]
  expect shot.tracks.map(track => track.markings_in_view()) == [2000, 1250, 1750, 2250]
}

test "a child who leaves one side of the view comes back at the other" {
  // Ada starts at 8,800 and is seen to move at 7. Cleo starts at 26,400 and is seen to move at -8.
  shot = watching(sample_race(), 6000)
  expect shot.tracks[0].child_in_view() == 50_800 - 46_750
  expect shot.tracks[2].child_in_view() == -21_600 + 46_750
}

test "arrows point the way that their belt runs over the floor" {
  shot = watching(sample_race(), 0)
  expect shot.tracks.filter_map(track => track.belt_heading)
    == [:forward, :backward, :forward, :backward]
  expect shot.belt_heading == :forward
}
