// The game's clock, which tells how long each frame took unless it's paused.
import ./motion { Ms, longest_frame_ms }
import ./play { Stage }

// `still` is a pause that has no notice, so that nothing covers a boarding pass.
pub type Playback = playing | paused | still

pub helper ticker(first_stage: Stage, on.frame: Ms) {
  pub var playback = playback_on_entering(first_stage)
  pub live is_paused = @playback != :playing

  pub fn enter(stage: Stage) { @playback = playback_on_entering(stage) }

  pub fn toggle_pause() {
    @playback = if @is_paused { :playing } else { :paused }
  }

  task keep_time {
    run while not @is_paused

    var last_frame = (await Window.next_frame()).round()
    loop {
      now = (await Window.next_frame()).round()
      on.frame((now - last_frame).to_int_clamped(0, longest_frame_ms))
      last_frame = now
    }
  }
}

// The device is asked each time, since its setting can change while the page is open.
fn playback_on_entering(stage: Stage) -> Playback {
  if not Window.matches_media("(prefers-reduced-motion: reduce)") { return :playing }
  match stage {
    :watching => :paused
    :boarding => :still
    :racing | :finished | :replaying => :playing
  }
}
