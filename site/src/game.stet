// The game's state, and what the player can do to it. The rules are in play.stet, journey.stet and
// timeline.stet, and this joins them to the clock and to what's saved.
import random
import time { Date }
import widgets/toasts
import ./departures { Refusal }
import ./estimate { estimate }
import ./eye { Share }
import ./motion { Ms }
import ./play { Play }
import ./race { Lane }
import ./saving
import ./setter { Setting, set_race }
import ./ticker { ticker }
import ./timeline { Timeline }

// An answer is saved as soon as it's given, so a reload can't take it back. The page shows this
// copy, which catches up only at the finish, so that the score doesn't give the result away.
pub var journey = saving.trip()
pub live found = estimate(@journey.journal.rounds())
pub live pass = @journey.pass()
pub live onward_label = if @journey.is_over() { "Get your boarding pass" } else { "Next race" }

var play = Play(next_setting(), @journey)
pub live stage = @play.stage
pub live race = @play.setting.race
pub live trap_for = @play.setting.trap_for
pub live ranking = @play.ranking

// A flight stays out of the log until its last race is over.
pub live log =
  saving.finished_flights.filter(flight => @stage != :racing or flight.date != @journey.date)

var timeline = Timeline()
pub var replay_share: Share = 0
pub live shot = @timeline.shot(@stage, @race)
pub live call = if @stage == :racing { some(@timeline.call()) } else { none }
pub live clock = ticker(@stage, on.frame: advance(value))

fn next_setting() -> Setting {
  if @journey.fixed_race() is some(setting) { return setting }
  var rng = random.new(Random.bytes(8).load_le64(0))
  set_race(@found, edit rng)
}

// Goes to the first unanswered race of this date's flight, or of the trip if there's no date. If
// that has been finished, even in another tab, its pass comes first.
pub fn resume(date: Date?) {
  flight = if date is some(day) { saving.flight_on(day) } else { none }
  @journey = flight else saving.trip()
  if @journey.date != date { warn(Refusal.left.message) }
  @play = Play(next_setting(), @journey)
  @timeline = Timeline()
  @clock.enter(@stage)
}

fn next_race() { resume(@journey.date) }

pub fn pick(lane: Lane) { @play.pick(lane) }

pub fn reorder(picks: [Lane]) { @play.reorder(picks) }

pub fn stop_belts() {
  round = @play.answer() else return
  earned = saving.record(@journey, round) catch uncounted {
    warn(uncounted.message)
    return next_race()
  }

  @play.stop_belts(earned)
  @clock.enter(@stage)
}

fn advance(ms: Ms) {
  @timeline.advance(ms, @stage, @race, @replay_share)
  if @stage == :racing and @timeline.has_finished(@race) { finish() }
}

pub fn finish() {
  @journey = @play.finish() else return
  @timeline.go_to_finish(@race)
  @clock.enter(@stage)
}

pub fn toggle_replay() {
  if not @play.has_result() { return }
  @play.toggle_replay()
  @timeline.rewind_replay()
  @replay_share = 0
  @clock.enter(@stage)
}

pub fn set_replay_share(share: Share) { @replay_share = share }

pub fn go_on() {
  if not @play.has_result() { return }
  if not @journey.is_over() { return next_race() }
  @play.board()
  @clock.enter(@stage)
}

pub fn new_trip() {
  if @stage != :boarding { return }
  saving.hand_in_pass(@journey.journal.trip)
  next_race()
}

pub fn forget() {
  saving.erase()
  next_race()
}

pub fn warn(notice: Str) { toasts.show(notice, kind: :warning, duration: 10s) }
