import ./helpers/samples { sample_race, sample_runners }

test "an eye that subtracts half of each belt is left with the other half" {
  by_floor = Eye { share: 50, anchor: :floor }
  by_view = Eye { share: 50, anchor: :view }
  expect lanes.map(lane => by_floor.impression(sample_race(), lane)) == [700, 550, 650, 500]
  expect lanes.map(lane => by_view.impression(sample_race(), lane)) == [600, 450, 750, 600]
  expect by_floor.order(sample_race()) == [0, 2, 1, 3]
}

test "an eye is fooled until it subtracts enough" {
  // Against the floor, Cleo seems faster than Bisi until three quarters of each belt has gone.
  expect Eye { share: 70, anchor: :floor }.is_fooled_by(sample_race())
  expect not Eye { share: 75, anchor: :floor }.is_fooled_by(sample_race())
}

test "of two children who seem equal, the faster is ranked first, whichever lane she's in" {
  // Ada and Dita both seem to run at 6, and Ada is faster.
  eye = Eye { share: 50, anchor: :view }
  expect eye.order(sample_race()) == [2, 0, 3, 1]
  expect eye.order(Race.of(sample_runners().reversed(), 2) else never) == [1, 3, 0, 2]
}
