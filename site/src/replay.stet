// A second look at a race, with some of each belt's motion taken away. The children and the belts
// move just as they did, but each lane has a camera of its own that partly follows its belt.
import ./eye { Share }
import ./motion { Ms, Shot, Track, watching }
import ./race { Lane, Race, lanes }

// `followed` adds up the share over each millisecond, so that nobody jumps when the share changes.
pub data Replay { ms: Ms = 0, followed: Int = 0 }

pub fn Replay.advance(edit self, ms: Ms, share: Share) {
  @ms += ms
  @followed += share * ms
}

pub fn Replay.shot(self, race: Race) -> Shot {
  shot = watching(race, @ms)
  tracks = lanes.map(lane => {
    pursuit = (race.runners[lane].belt - race.drift) * @followed / 100
    Track { ..shot.tracks[lane], camera: shot.camera + pursuit }
  })

  Shot { ..shot, tracks }
}

pub proof fn only_running_is_left(race: Race, lane: Lane, ms: Ms) {
  spec first = Replay {}.shot(race).tracks[lane]
  spec later = Replay { ms, followed: 100 * ms }.shot(race).tracks[lane]
  claim later.position - later.camera - first.position == race.runners[lane].own_velocity() * ms
}
