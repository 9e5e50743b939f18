// The state of play, and everything that changes it.
import random
import ./deal { deal }
import ./motion { Ms }
import ./race { Lane, Race }
import ./ranking { Ranking }

// A hidden tab gets no frames, so a long gap between two counts as a short one.
const longest_frame_ms = 250

pub var race = new_race()
pub var ranking = Ranking()
var watched_ms: Ms = 0

pub live shot = motion.watching(@race, @watched_ms)

fn new_race() -> Race {
  var rng = random.new(Random.bytes(8).load_le64(0))
  deal(edit rng)
}

pub fn pick(lane: Lane) { @ranking.toggle(lane) }

pub fn reorder(picks: [Lane]) { @ranking = Ranking.of(picks) else return }

task keep_time {
  var last_frame = (await Window.next_frame()).round()
  loop {
    now = (await Window.next_frame()).round()
    @watched_ms += (now - last_frame).to_int_clamped(0, longest_frame_ms)
    last_frame = now
  }
}
