// The state of play, and everything that changes it.
import random
import ./deal { deal }
import ./motion { Ms }
import ./race { Lane, Race }
import ./ranking { Ranking }
import ./showdown

// A hidden tab gets no frames, so a long gap between two counts as a short one.
const longest_frame_ms = 250

pub type Stage = watching | racing | finished

pub var stage = Stage.watching
pub var race = new_race()
pub var ranking = Ranking()
var watched_ms: Ms = 0
var showdown_ms: Ms = 0

pub live shot = match @stage {
  :watching => motion.watching(@race, @watched_ms)
  :racing | :finished => showdown.shot_at(@race, @watched_ms, @showdown_ms)
}

pub live call: showdown.Call? = if @stage == :racing {
  showdown.call_at(@showdown_ms)
} else {
  none
}

fn new_race() -> Race {
  var rng = random.new(Random.bytes(8).load_le64(0))
  deal(edit rng)
}

pub fn pick(lane: Lane) {
  if @stage == :watching { @ranking.toggle(lane) }
}

pub fn reorder(picks: [Lane]) {
  if @stage == :watching and Ranking.of(picks) is some(reordered) { @ranking = reordered }
}

pub fn stop_belts() {
  if @stage != :watching or not @ranking.is_complete() { return }
  @showdown_ms = 0
  @stage = :racing
}

pub fn skip_to_finish() {
  if @stage != :racing { return }
  @showdown_ms = showdown.finish_ms(@race)
  @stage = :finished
}

pub fn next_race() {
  @race = new_race()
  @ranking = Ranking()
  @watched_ms = 0
  @stage = :watching
}

fn advance(ms: Ms) {
  match @stage {
    :watching => @watched_ms += ms
    :racing => {
      @showdown_ms += ms
      if @showdown_ms >= showdown.finish_ms(@race) { @stage = :finished }
    }
    :finished => @showdown_ms = min(@showdown_ms + ms, showdown.last_ms(@race))
  }
}

task keep_time {
  var last_frame = (await Window.next_frame()).round()
  loop {
    now = (await Window.next_frame()).round()
    advance((now - last_frame).to_int_clamped(0, longest_frame_ms))
    last_frame = now
  }
}
