import ./samples { sample_race }

test "an eye that subtracts half of each belt is left with the other half" {
  by_floor = Eye { share: 50, anchor: :floor }
  by_view = Eye { share: 50, anchor: :view }
  expect lanes.map(lane => by_floor.impression(sample_race(), lane)) == [700, 550, 650, 500]
  expect lanes.map(lane => by_view.impression(sample_race(), lane)) == [600, 450, 750, 600]
  expect by_floor.order(sample_race()) == [0, 2, 1, 3]
}

test "an eye is fooled until it subtracts enough" {
  // Against the floor, Cleo seems faster than Bisi until three quarters of each belt has gone.
  expect Eye { share: 70, anchor: :floor }.is_fooled_by(sample_race())
  expect not Eye { share: 75, anchor: :floor }.is_fooled_by(sample_race())
}
