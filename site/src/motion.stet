// Where everything is at each moment. Distances are whole numbers of ticks, and a speed of 1 covers
// one tick in a millisecond, so no speed is ever rounded.
//
// The picture is painted from a Shot. While the player decides, only a child's position in it
// depends on her speed.
import ./child { Child }
import ./race { Heading, Lane, Race, Runner, lane_count, lanes }

// The view spans this many ticks on every screen.
pub const view_span = 44_000

// A child who has gone this far past one side of the view comes back in at the other.
const margin = 1_375
pub const lap = view_span + 2 * margin

// Milliseconds of play. The limit is over thirty years, and keeps every distance within an Int.
pub const longest_ms = 1_000_000_000_000
pub type Ms = Int where 0 <= it <= longest_ms

// A hidden tab gets no frames, so a long gap between two counts as a short one.
pub const longest_frame_ms = 250

pub const marking_gap = 2_750

// The ground that's covered by one whole stride, left foot and right.
pub const stride_length = 3_360

// While the player decides, everyone strides as if this were her speed.
const common_speed = 6

// `phase` is how far she is into her stride, in ticks.
pub type Pose = running(phase: Int) | standing | cheering

// One lane. `position`, `markings` and `camera` are all measured along the floor. A belt that has
// stopped has no heading, and a child has a place only once the race is over.
pub data Track {
  child: Child,
  heading: Heading,
  pose: Pose,
  position: Int,
  markings: Int,
  belt_heading: Heading?,
  camera: Int,
  place: Int? = none,
}

// The camera rides the player's belt, so `camera` is also where that belt's markings are.
pub data Shot {
  tracks: List<Track>,
  camera: Int,
  belt_heading: Heading?,
  dimness: Int = 0,  // This is a percentage.
  cheered_ms: Int = 0,
}

pub fn Track.is_stopped(self) -> Bool { @belt_heading is none }

// How far from the left of the view the child is.
pub fn Track.child_in_view(self) -> Int {
  claim -margin <= result < view_span + margin
  claim if 0 <= @position - @camera <= view_span { result == @position - @camera }
  claim (@position - @camera - result).floor_mod(lap) == 0

  (@position - @camera + margin).floor_mod(lap) - margin
}

// How far from the left of the view the belt's first marking is.
pub fn Track.markings_in_view(self) -> Int {
  claim 0 <= result < marking_gap
  claim (@markings - @camera - result).floor_mod(marking_gap) == 0

  (@markings - @camera).floor_mod(marking_gap)
}

fn heading_of(velocity: Int) -> Heading {
  if velocity > 0 { :forward } else { :backward }
}

// The pose of a child whose legs have run this many ticks. The lanes begin out of step only so that
// it looks natural.
pub fn stride(lane: Lane, ticks: Int) -> Pose {
  :running((ticks + 1_020 * lane).floor_mod(stride_length))
}

// The children have run for `run_ms`, and the belts have gone as far as they do in `belt_ms`. For
// the first `common_ms` of the run everyone kept one beat, and since then each has had her own.
pub fn on_belts(race: Race, run_ms: Ms, belt_ms: Ms, common_ms: Ms) -> Shot {
  camera = race.drift * belt_ms
  tracks = lanes.map(lane => {
    runner = race.runners[lane]
    markings = runner.belt * belt_ms
    start = runner.start * (view_span / 100)
    Track {
      child: runner.child,
      heading: runner.heading,
      pose: stride(lane, common_speed * common_ms + runner.speed * (run_ms - common_ms)),
      position: start + runner.own_velocity() * run_ms + markings,
      markings,
      belt_heading: heading_of(runner.belt),
      camera,
    }
  })

  Shot { tracks, camera, belt_heading: heading_of(race.drift) }
}

// What the player sees while deciding, `ms` after the race appeared.
pub fn watching(race: Race, ms: Ms) -> Shot {
  claim never panics

  on_belts(race, ms, ms, common_ms: ms)
}

// The same race once there's nothing to decide, so that strides may show who is working hardest.
pub fn revealed(race: Race, ms: Ms) -> Shot {
  claim never panics

  on_belts(race, ms, ms, common_ms: 0)
}

// Each lane shows its own child, running the way that she faces, behind a raised panel. Each belt's
// arrows point the way that it goes, and the whole picture has one camera.
pub proof fn shows_the_race(race: Race, lane: Lane, ms: Ms) {
  spec runner = race.runners[lane]
  spec shot = watching(race, ms)
  spec track = shot.tracks[lane]
  claim shot.tracks.size == lane_count and track.camera == shot.camera
  claim track.child == runner.child and track.heading == runner.heading
  claim track.pose is :running(_) and track.place is none and not track.is_stopped()
  claim track.belt_heading is some(way) and way.sign * runner.belt > 0
  claim shot.belt_heading is some(own_way) and own_way.sign * race.drift > 0
}

pub proof fn floor_speed_is_own_plus_belt(race: Race, lane: Lane, from: Ms, to: Ms) {
  spec runner = race.runners[lane]
  spec own = if runner.heading == :forward { runner.speed } else { -runner.speed }
  spec before = watching(race, from).tracks[lane]
  spec after = watching(race, to).tracks[lane]
  claim after.position - before.position == (own + runner.belt) * (to - from)
  claim after.markings - before.markings == runner.belt * (to - from)
  claim after.camera - before.camera == race.drift * (to - from)
}

// Markings move in every frame, however slow the device is. If they jump half a gap or more they
// can seem to go backward, and that takes fewer than eight frames a second.
pub proof fn markings_move_in_view(race: Race, lane: Lane, from: Ms, to: Ms) {
  require 1 <= to - from <= longest_frame_ms

  spec before = watching(race, from).tracks[lane]
  spec after = watching(race, to).tracks[lane]
  spec shift = (after.markings - after.camera) - (before.markings - before.camera)
  claim 0 < shift.abs() < marking_gap
  claim if to - from <= 125 { shift.abs() < marking_gap / 2 }
  claim after.markings_in_view() != before.markings_in_view()
}

// Any two races have the same poses at the same time, whoever runs in them and however fast.
pub proof fn bobbing_tells_nothing(one: Race, other: Race, lane: Lane, ms: Ms) {
  claim watching(one, ms).tracks[lane].pose == watching(other, ms).tracks[lane].pose
}

// Whether her legs have run this many ticks from one pose to the other, at 3,360 to a stride. So at
// a speed of 6, a stride takes 560 milliseconds.
pub spec fn has_run(before: Pose, after: Pose, ticks: Int) -> Bool {
  before is :running(from) and after is :running(to) and to == (from + ticks).floor_mod(3_360)
}

pub proof fn common_stride_takes_560_ms(race: Race, lane: Lane, from: Ms, to: Ms) {
  spec before = watching(race, from).tracks[lane]
  spec after = watching(race, to).tracks[lane]
  claim has_run(before.pose, after.pose, 6 * (to - from))
}

// Her beat goes by her own speed alone, and all else is as it was while the player decided.
pub proof fn revealed_strides_go_by_speed(race: Race, lane: Lane, from: Ms, to: Ms) {
  spec before = revealed(race, from).tracks[lane]
  spec after = revealed(race, to).tracks[lane]
  claim has_run(before.pose, after.pose, race.runners[lane].speed * (to - from))
  claim after == Track { ..watching(race, to).tracks[lane], pose: after.pose }
}

// Give the children other speeds, and the first picture is the same. Later ones differ only in
// where the children have got to.
pub proof fn only_motion_tells(one: Race, other: Race, lane: Lane, ms: Ms) {
  require one.drift == other.drift
  require Runner { ..one.runners[lane], speed: other.runners[lane].speed } == other.runners[lane]

  spec shot = watching(one, ms)
  spec twin = watching(other, ms)
  claim Shot { ..shot, tracks: twin.tracks } == twin
  claim Track { ..shot.tracks[lane], position: twin.tracks[lane].position } == twin.tracks[lane]
  claim if ms == 0 { shot.tracks[lane] == twin.tracks[lane] }
}
