import ./helpers/samples { ranked, sample_race }

expect [3, 0, -12].map(velocity => with_arrow(velocity)) == ["3→", "0", "←12"]

test "the headline tells a perfect order from a right winner and a miss" {
  race = sample_race()
  expect headline(race, ranked([1, 2, 0, 3])) == "Bisi wins. Perfect order!"
  expect headline(race, ranked([1, 0, 2, 3])) == "Bisi wins. You spotted her!"
  expect headline(race, ranked([0, 1, 2, 3])) == "It was Bisi!"
}

test "a belt helps a child when they go the same way, even if that's backward" {
  race = sample_race()
  expect story(race, ranked([1, 2, 0, 3])) == "Bisi ran at 8, against a belt of 5."
  expect story(race, ranked([3, 2, 0, 1]))
    == "Bisi ran at 8, against a belt of 5. Your pick, Dita, ran at 3, helped by a belt of 4."
}

test "a trap's note names the decoy, and says whether it worked" {
  ending = "To an eye that subtracts 50% of a belt, Cleo seems faster than Bisi."
  expect trap_note(sample_race(), ranked([1, 2, 0, 3]), 50) == "You beat a trap. {ending}"
  expect trap_note(sample_race(), ranked([2, 1, 0, 3]), 50) == "That was a trap. {ending}"
}
