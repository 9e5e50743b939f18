// A second look at a race, with some of each belt's motion taken away. The children and the belts
// move just as they did, but each lane has a camera of its own that partly follows its belt, and
// each child strides as she did in the real race.
import ./eye { Eye, Share }
import ./motion { Ms, Shot, Track, has_run, revealed, watching }
import ./race { Lane, Race, lane_count, lanes }
import ./showdown { finish_ms, go_ms, shot_at }

// `followed` adds up the share over each millisecond, so that nobody jumps when the share changes.
pub type Replay { ms: Ms = 0, followed: Int = 0 }
  claim 0 <= @followed <= 150 * @ms

pub fn Replay.new() -> Replay { Replay {} }

pub fn Replay.advance(edit self, ms: Ms, share: Share) {
  claim @ms == old @ms + ms
  claim every race: Race {
    every lane in 0..lane_count { keeps_pace(old self, self, race, lane, share) }
  }

  @ms += ms
  @followed += share * ms
  prove every race: Race {
    every lane in 0..lane_count { keeps_pace(old self, self, race, lane, share) }
  } by {
    step_keeps_pace(old self, self, race, lane, share)
  }
}

pub fn Replay.shot(self, race: Race) -> Shot {
  claim never panics

  shot = revealed(race, @ms)
  tracks = lanes.map(lane => {
    pursuit = (race.runners[lane].belt - race.drift) * @followed / 100
    Track { ..shot.tracks[lane], camera: shot.camera + pursuit }
  })

  Shot { ..shot, tracks }
}

// Between two moments, a child crosses the view at the speed that the panel gives for this share,
// to within a tick. With all of each belt subtracted, that's exactly her own speed.
spec fn keeps_pace(from: Replay, to: Replay, race: Race, lane: Lane, share: Share) -> Bool {
  (before, after) = (from.shot(race).tracks[lane], to.shot(race).tracks[lane])
  crossed = (after.position - after.camera) - (before.position - before.camera)
  (onward, ms) = (race.runners[lane].heading.sign * crossed, to.ms - from.ms)
  seeming = Eye { share, anchor: :view }.impression(race, lane)
  (100 * onward - seeming * ms).abs() < 100
    and (share != 100 or onward == race.runners[lane].speed * ms)
}

proof fn step_keeps_pace(from: Replay, to: Replay, race: Race, lane: Lane, share: Share) {
  require to.ms >= from.ms and to.followed == from.followed + share * (to.ms - from.ms)
  claim keeps_pace(from, to, race, lane, share)

  spec runner = race.runners[lane]
  spec belt = runner.belt - race.drift
  spec ms = to.ms - from.ms
  spec pursued = belt * to.followed / 100 - belt * from.followed / 100
  spec before = from.shot(race).tracks[lane]
  spec after = to.shot(race).tracks[lane]
  prove (after.position - after.camera) - (before.position - before.camera)
    == (runner.own_velocity() + belt) * ms - pursued
  prove belt * to.followed == belt * from.followed + belt * share * ms
  prove (100 * pursued - belt * share * ms).abs() < 100
  prove Eye { share, anchor: :view }.impression(race, lane)
    == 100 * runner.speed + (100 - share) * runner.heading.sign * belt
}

// A replay starts from the race's first picture, and the slider moves nothing but the cameras.
pub proof fn is_the_same_race(replay: Replay, race: Race, lane: Lane) {
  spec seen = watching(race, replay.ms).tracks[lane]
  spec pose = revealed(race, replay.ms).tracks[lane].pose
  claim Replay().shot(race).tracks[lane] == watching(race, 0).tracks[lane]
  claim Track { ..replay.shot(race).tracks[lane], camera: seen.camera } == Track { ..seen, pose }
}

// Between any two moments of a replay, wherever the slider has been, her beat goes by her own
// speed.
pub proof fn strides_go_by_speed(from: Replay, to: Replay, race: Race, lane: Lane) {
  spec before = from.shot(race).tracks[lane]
  spec after = to.shot(race).tracks[lane]
  claim has_run(before.pose, after.pose, race.runners[lane].speed * (to.ms - from.ms))
}

// For as long as the real race lasted, she's in just the pose that she had that long after the
// start.
pub proof fn strides_as_in_the_real_race(replay: Replay, race: Race, lane: Lane, watched_ms: Ms) {
  require go_ms + replay.ms < finish_ms(race)

  spec real = shot_at(race, watched_ms, go_ms + replay.ms).tracks[lane]
  claim replay.shot(race).tracks[lane].pose == real.pose
}
