// The stages of one race, from the player's first look to the result, and what each of them allows.
// A step that doesn't suit the stage does nothing, since a key can ask for any step at any time.
import ./journey { Journey }
import ./race { Lane }
import ./ranking { Ranking }
import ./round { Round }
import ./setter { Setting }

pub type Stage = watching | racing | finished | replaying | boarding

// `earned` is the journey as this race's answer left it. It would give the result away, so it's
// private, and only `finish` hands it over.
pub type Play {
  pub readonly stage: Stage,
  pub readonly setting: Setting,
  pub readonly ranking: Ranking,
  earned: Journey?,
}
  claim (@stage == :racing) == (@earned is not none)
  // Nobody sees a race run before she has ranked everyone.
  claim if @stage is :racing | :finished | :replaying { @ranking.is_complete() }

// If the journey is over, the race only runs behind its pass.
pub fn Play.new(setting: Setting, journey: Journey) -> Play {
  claim result.setting == setting and result.ranking.picks.is_empty()
  claim result.stage == if journey.is_over() { Stage.boarding } else { :watching }

  stage: Stage = if journey.is_over() { :boarding } else { :watching }
  Play { stage, setting, ranking: Ranking(), earned: none }
}

pub fn Play.pick(edit self, lane: Lane) {
  claim identical(self, Play { ..old self, ranking: @ranking })
  claim if @stage != :watching { @ranking == old @ranking }

  if @stage == :watching { @ranking.toggle(lane) }
}

pub fn Play.reorder(edit self, picks: [Lane]) {
  claim identical(self, Play { ..old self, ranking: @ranking })
  claim if @stage != :watching { @ranking == old @ranking }

  if @stage == :watching and Ranking.of(picks) is some(reordered) { @ranking = reordered }
}

// The answer that stopping the belts would give, if they can be stopped.
pub fn Play.answer(self) -> Round? {
  claim (result is not none) == (@stage == :watching and @ranking.picks.size == 4)
  claim if result is some(round) { round.race == @setting.race and round.ranking == @ranking }

  if @stage != :watching or not @ranking.is_complete() { return none }
  Round { race: @setting.race, ranking: @ranking }
}

pub fn Play.stop_belts(edit self, take earned: Journey) {
  require @stage == :watching and @ranking.is_complete()
  claim self == Play { ..old self, stage: :racing, earned: old earned }

  @stage = :racing
  @earned = earned
}

// Ends the real race, if it's being run, and gives the journey with its answer.
pub fn Play.finish(edit self) -> Journey? {
  claim result == old @earned
  claim if result is none {
    self == old self
  } else {
    self == Play { ..old self, stage: :finished, earned: none }
  }

  if @stage != :racing { return none }
  @stage = :finished
  @earned.take()
}

pub fn Play.has_result(self) -> Bool { @stage is :finished | :replaying }

pub fn Play.toggle_replay(edit self) {
  require @has_result()
  claim @has_result() and @stage != old @stage
  claim self == Play { ..old self, stage: @stage }

  @stage = if @stage == :finished { :replaying } else { :finished }
}

pub fn Play.board(edit self) {
  require @has_result()
  claim self == Play { ..old self, stage: :boarding }

  @stage = :boarding
}
