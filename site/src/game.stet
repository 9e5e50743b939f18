// The state of play, and everything that changes it.
import random
import time { Date }
import widgets/toasts
import ./departures { Refusal }
import ./estimate
import ./eye { Share }
import ./motion { Ms, longest_frame_ms }
import ./race { Lane }
import ./ranking { Ranking }
import ./replay { Replay }
import ./round { Round }
import ./saving
import ./setter { Setting, set_race }
import ./showdown

pub type Stage = watching | racing | finished | replaying | boarding

// `still` is a pause that has no notice, so that nothing covers a boarding pass.
pub type Playback = playing | paused | still

// An answer is saved as soon as it's given, so a reload can't take it back. The page shows this
// copy, which catches up only when the race is over, so that the score doesn't give the result
// away.
pub var journey = saving.trip()

// The journey as this tab's answer left it. By the finish, another tab may have begun a new trip.
var journey_at_finish = @journey

pub live pass = @journey.pass()

// A flight stays out of the log until its last race is over.
pub live log =
  saving.finished_flights.filter(landed => @stage != :racing or landed.date != @journey.date)

pub live found = estimate.estimate(@journey.journal.rounds())

pub var stage: Stage = if @journey.is_over() { :boarding } else { :watching }
pub var setting = new_setting()
pub var ranking = Ranking()
pub var playback = playback_on_entering(@stage)
var watched_ms: Ms = 0
var showdown_ms: Ms = 0
var rerun = Replay()
pub var replay_share: Share = 0

pub live race = @setting.race
pub live is_paused = @playback != :playing

pub live shot = match @stage {
  :watching => motion.watching(@race, @watched_ms)
  :racing | :finished => showdown.shot_at(@race, @watched_ms, @showdown_ms)
  :replaying => @rerun.shot(@race)
  :boarding => motion.revealed(@race, @watched_ms)
}

pub live call = if @stage == :racing { some(showdown.call_at(@showdown_ms)) } else { none }

fn new_setting() -> Setting {
  if @journey.fixed_race() is some(setting) { return setting }
  var rng = random.new(Random.bytes(8).load_le64(0))
  set_race(@found, edit rng)
}

pub fn pick(lane: Lane) {
  if @stage == :watching { @ranking.toggle(lane) }
}

pub fn reorder(picks: [Lane]) {
  if @stage == :watching and Ranking.of(picks) is some(reordered) { @ranking = reordered }
}

pub fn stop_belts() {
  if @stage != :watching or not @ranking.is_complete() { return }
  round = Round { race: @race, ranking: @ranking }
  @journey_at_finish = saving.record(@journey, round) catch uncounted {
    warn(uncounted.message)
    return next_race()
  }

  @showdown_ms = 0
  enter(:racing)
}

pub fn warn(notice: Str) { toasts.show(notice, kind: :warning, duration: 10s) }

pub fn finish() {
  if @stage != :racing { return }
  @showdown_ms = showdown.finish_ms(@race)
  @journey = @journey_at_finish
  enter(:finished)
}

pub fn toggle_replay() {
  if @stage is not :finished | :replaying { return }
  @rerun = Replay()
  @replay_share = 0
  enter(if @stage == :finished { :replaying } else { :finished })
}

pub fn set_replay_share(share: Share) { @replay_share = share }

pub live onward_label = if @journey.is_over() { "Get your boarding pass" } else { "Next race" }

pub fn go_on() {
  if @stage is not :finished | :replaying { return }
  if @journey.is_over() { enter(:boarding) } else { next_race() }
}

pub fn new_trip() {
  if @stage != :boarding { return }
  saving.hand_in_pass(@journey.journal.trip)
  next_race()
}

fn next_race() { resume(@journey.date) }

// Goes to the first unanswered race of this date's flight, or of the trip if there's no date. If
// that has been finished, even in another tab, its pass comes first.
pub fn resume(date: Date?) {
  flight = if date is some(day) { saving.flight_on(day) } else { none }
  @journey = flight else saving.trip()
  if @journey.date != date { warn(Refusal.left.message) }
  @setting = new_setting()
  @ranking = Ranking()
  @watched_ms = 0
  enter(if @journey.is_over() { :boarding } else { :watching })
}

pub fn forget() {
  saving.erase()
  next_race()
}

pub fn toggle_pause() {
  @playback = if @is_paused { :playing } else { :paused }
}

fn enter(next: Stage) {
  @stage = next
  @playback = playback_on_entering(next)
}

// The device is asked each time, since its setting can change while the page is open.
fn playback_on_entering(next: Stage) -> Playback {
  if not Window.matches_media("(prefers-reduced-motion: reduce)") { return :playing }
  match next {
    :watching => :paused
    :boarding => :still
    :racing | :finished | :replaying => :playing
  }
}

fn advance(ms: Ms) {
  match @stage {
    :watching | :boarding => @watched_ms += ms
    :racing => {
      @showdown_ms += ms
      if @showdown_ms >= showdown.finish_ms(@race) { finish() }
    }
    :finished => @showdown_ms = min(@showdown_ms + ms, showdown.last_ms(@race))
    :replaying => @rerun.advance(ms, @replay_share)
  }
}

task keep_time {
  run while not @is_paused

  var last_frame = (await Window.next_frame()).round()
  loop {
    now = (await Window.next_frame()).round()
    advance((now - last_frame).to_int_clamped(0, longest_frame_ms))
    last_frame = now
  }
}
