// How long each stage of a race has run, and so what the picture shows.
import ./eye { Share }
import ./motion { Ms, Shot, revealed, watching }
import ./play { Stage }
import ./race { Race }
import ./replay { Replay }
import ./showdown { Call, call_at, finish_ms, last_ms, shot_at }

// This is kept apart from Play, so that a frame changes nothing that the panels read.
pub type Timeline { watched_ms: Ms = 0, showdown_ms: Ms = 0, replay: Replay = Replay() }

pub fn Timeline.new() -> Timeline { Timeline {} }

// `share` is where a replay's slider is.
pub fn Timeline.advance(edit self, ms: Ms, stage: Stage, race: Race, share: Share) {
  match stage {
    :watching | :boarding => @watched_ms += ms
    :racing | :finished => @showdown_ms = min(@showdown_ms + ms, last_ms(race))
    :replaying => @replay.advance(ms, share)
  }
}

pub fn Timeline.has_finished(self, race: Race) -> Bool { @showdown_ms >= finish_ms(race) }

pub fn Timeline.go_to_finish(edit self, race: Race) { @showdown_ms = finish_ms(race) }

pub fn Timeline.rewind_replay(edit self) { @replay = Replay() }

pub fn Timeline.call(self) -> Call { call_at(@showdown_ms) }

pub fn Timeline.shot(self, stage: Stage, race: Race) -> Shot {
  // While the player decides, she's shown only the picture that's proved to give nothing away.
  claim if stage == :watching { result == watching(race, @watched_ms) }

  match stage {
    :watching => watching(race, @watched_ms)
    :racing | :finished => shot_at(race, @watched_ms, @showdown_ms)
    :replaying => @replay.shot(race)
    :boarding => revealed(race, @watched_ms)
  }
}
