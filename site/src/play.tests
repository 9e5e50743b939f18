import ./helpers/samples { journal_of, sample_race, sample_rounds }

test "an answer is taken once everyone is ranked, and its score comes only at the finish" {
  before = Journey.trip(journal_of([]))
  var play = Play(Setting.trap(sample_race(), 70) else never, before)
  for lane in [1, 2] { play.pick(lane) }
  expect play.answer() is none and play.finish() is none and play.stage == :watching
  play.pick(0)
  expect play.answer() == sample_rounds()[0]

  earned = Journey.trip(journal_of(sample_rounds()[..1]))
  play.stop_belts(earned)
  play.pick(1)
  play.reorder([])
  expect play.ranking.picks == [1, 2, 0, 3] and play.answer() is none
  expect play.finish() == earned and play.finish() is none and play.stage == :finished
}
