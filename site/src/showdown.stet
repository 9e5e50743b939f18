// The race for real. The belts brake, the children line up, and they run until the first of them
// reaches the line. Times are measured from when the player stopped the belts.
import ./motion { Ms, Shot, Track, has_run, longest_ms, on_belts, stride, watching }
import ./race { Lane, Race, lanes }

pub const start_line = 11_000

// Every speed divides this, so the winner is exactly on the line when the race ends.
pub const course_length = 27_720

const braking_ms = 1_200
const set_ms = 2_000
pub const go_ms = 2_700
const dimming_ms = 250
const cheering_ms = 3_000

pub type Call = braking | ready | set | go

pub fn call_at(ms: Ms) -> Call {
  if ms < braking_ms { return :braking }
  if ms < set_ms { return :ready }
  if ms < go_ms { :set } else { :go }
}

fn winning_time(race: Race) -> Int { course_length / race.runners[race.winner()].speed }

pub fn finish_ms(race: Race) -> Ms {
  claim race.runners[race.winner()].speed * (result - go_ms) == course_length

  go_ms + winning_time(race)
}

// Nothing moves after this.
pub fn last_ms(race: Race) -> Ms { finish_ms(race) + cheering_ms }

pub fn shot_at(race: Race, watched_ms: Ms, ms: Ms) -> Shot {
  shot = if ms < braking_ms { braking(race, watched_ms, ms) } else { on_floor(race, ms) }

  // The lights dip while the children go to their marks.
  Shot { ..shot, dimness: max(0, 100 - 100 * (ms - braking_ms).abs() / dimming_ms) }
}

// The belts slow down evenly, and the children keep running on them. The answer is in by now, so
// each goes on from her pose at a beat of her own.
fn braking(race: Race, watched_ms: Ms, ms: Ms) -> Shot {
  run_ms = watched_ms + ms
  on_belts(race, run_ms, run_ms - ms * ms / (2 * braking_ms), common_ms: watched_ms)
}

fn on_floor(race: Race, ms: Ms) -> Shot {
  Shot {
    tracks: lanes.map(lane => track_on_floor(race, lane, ms)),
    camera: 0,
    belt_heading: none,
    cheered_ms: max(0, ms - finish_ms(race)),
  }
}

fn track_on_floor(race: Race, lane: Lane, ms: Ms) -> Track {
  runner = race.runners[lane]
  run_ms = (ms - go_ms).clamp(0, winning_time(race))
  is_over = ms >= finish_ms(race)
  Track {
    child: runner.child,
    heading: :forward,
    pose: if ms < go_ms {
      :standing
    } else if is_over and lane == race.winner() {
      :cheering
    } else {
      stride(lane, runner.speed * run_ms)
    },
    position: start_line + runner.speed * run_ms,
    markings: 0,
    belt_heading: none,
    camera: 0,
    place: if is_over { race.finishing_order().find(lane) } else { none },
  }
}

// Only the belt slows down, and each child keeps her own speed along it. She strides on from the
// pose that she was in, and her legs stay hidden.
pub proof fn children_run_on_while_braking(race: Race, lane: Lane, watched_ms: Ms, ms: Ms) {
  require ms < braking_ms and watched_ms + ms <= longest_ms

  spec before = watching(race, watched_ms).tracks[lane]
  spec after = shot_at(race, watched_ms, ms).tracks[lane]
  spec run = (after.position - after.markings) - (before.position - before.markings)
  claim run == race.runners[lane].own_velocity() * ms
  claim has_run(before.pose, after.pose, race.runners[lane].speed * ms) and not after.is_stopped()
}

pub proof fn belts_stay_stopped(race: Race, lane: Lane, watched_ms: Ms, ms: Ms) {
  require ms >= braking_ms

  spec shot = shot_at(race, watched_ms, ms)
  spec track = shot.tracks[lane]
  claim shot.camera == 0 and shot.belt_heading is none
  claim track.markings == 0 and track.camera == 0 and track.is_stopped()
  claim track.child == race.runners[lane].child and track.heading == :forward
  claim if ms <= go_ms { track.position == start_line }
}

pub proof fn children_race_at_their_own_speeds(race: Race, lane: Lane, watched_ms: Ms, ms: Ms) {
  require go_ms <= ms <= finish_ms(race)

  spec track = shot_at(race, watched_ms, ms).tracks[lane]
  claim track.position == start_line + race.runners[lane].speed * (ms - go_ms)
}

// Nobody treads air or skates. Whenever the panels are down, a running child's legs have run just
// the ground that she has covered.
pub proof fn strides_cover_the_same_ground(
  race: Race,
  lane: Lane,
  watched_ms: Ms,
  from: Ms,
  to: Ms,
) {
  require watched_ms + from <= longest_ms and watched_ms + to <= longest_ms

  spec before = shot_at(race, watched_ms, from).tracks[lane]
  spec after = shot_at(race, watched_ms, to).tracks[lane]
  spec are_legs_seen = before.is_stopped() and after.is_stopped()
  claim if are_legs_seen and before.pose is :running(_) and after.pose is :running(_) {
    has_run(before.pose, after.pose, after.position - before.position)
  }
}

// Everyone stands until the start, and runs from then to the finish. After that nobody's pose
// changes, and it makes no difference how long the player watched.
pub proof fn stands_runs_and_holds(race: Race, lane: Lane, watched_ms: Ms, ms: Ms) {
  require ms >= braking_ms

  spec pose = shot_at(race, watched_ms, ms).tracks[lane].pose
  claim (pose == :standing) == (call_at(ms) is :ready | :set)
  claim if go_ms <= ms < finish_ms(race) { pose is :running(_) }
  claim if ms >= finish_ms(race) { pose == shot_at(race, 0, finish_ms(race)).tracks[lane].pose }
}

// What the player sees at the line never disagrees with the score.
pub proof fn only_the_fastest_finishes(race: Race, lane: Lane, watched_ms: Ms, ms: Ms) {
  require ms >= finish_ms(race)

  spec run = shot_at(race, watched_ms, ms).tracks[lane].position - start_line
  claim if lane == race.winner() { run == course_length } else { run < course_length }
}

// Medals come only at the finish, and each child's counts those who are faster than her.
pub proof fn medals_go_by_speed(race: Race, lane: Lane, watched_ms: Ms, ms: Ms) {
  require watched_ms + ms <= longest_ms

  spec track = shot_at(race, watched_ms, ms).tracks[lane]
  spec faster = race.runners.count(other => other.speed > race.runners[lane].speed)
  claim if ms < finish_ms(race) { track.place is none } else { track.place == faster }
  claim (track.pose == :cheering) == (track.place == 0)
}
