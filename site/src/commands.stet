// The keyboard's shortcuts. The game ignores any that don't apply at the moment.
import widgets/shortcuts { Command }
import ./game
import ./race { Lane }

pub type Shortcut = pick(Lane) | clear | skip | replay | pause | help

pub const shortcut_list: List<Command<Shortcut>> = [
  Command { id: :pick(0), label: "Pick the top lane", keys: "1" },
  Command { id: :pick(1), label: "Pick the second lane", keys: "2" },
  Command { id: :pick(2), label: "Pick the third lane", keys: "3" },
  Command { id: :pick(3), label: "Pick the bottom lane", keys: "4" },
  Command { id: :clear, label: "Clear your order", keys: "c" },
  Command { id: :skip, label: "Skip to the finish", keys: "s" },
  Command { id: :replay, label: "Replay the race", keys: "r" },
  Command { id: :pause, label: "Pause", keys: "p" },
  Command { id: :help, label: "How to play", keys: "?" },
]

pub var shows_help = false
pub var shows_log = false
var listener = shortcuts.Listener()

pub fn show_help(is_shown: Bool) { @shows_help = is_shown }

pub fn show_log(is_shown: Bool) { @shows_log = is_shown }

pub fn hear_key(key: KeyEvent) {
  // A held key would pick a child and drop her again, over and over.
  if key.repeat { return }
  shortcut = @listener.press(key, shortcut_list) else return
  match shortcut {
    :pick(lane) => game.pick(lane)
    :clear => game.reorder([])
    :skip => game.finish()
    :replay => game.toggle_replay()
    :pause => game.clock.toggle_pause()
    :help => show_help(true)
  }
}
