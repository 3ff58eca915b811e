// The keyboard shortcuts.
import widgets/shortcuts { Command, Listener }
import ../rules/day { day_minutes }
import ./game
import ./hints
import ./playback

pub type Shortcut = play_or_pause | fast_forward | skip_to_end | undo | redo | cancel | ask | help

pub const commands: List<Command<Shortcut>> = [
  Command { id: :play_or_pause, label: "Play or pause", keys: "p" },
  Command { id: :fast_forward, label: "Fast forward", keys: "f" },
  Command { id: :skip_to_end, label: "Skip to closing time", keys: "s" },
  Command { id: :undo, label: "Undo", keys: "mod+z" },
  Command { id: :redo, label: "Redo", keys: "mod+shift+z" },
  Command { id: :cancel, label: "Drop the stroke", keys: "escape" },
  Command { id: :ask, label: "Ask the ranger", keys: "h" },
  Command { id: :help, label: "How to play", keys: "?" },
]

pub var shows_help = false
var listener = Listener()

pub fn show_help(is_shown: Bool) { @shows_help = is_shown }

pub fn press(event: KeyEvent) {
  shortcut = @listener.press(event, commands) else return
  match shortcut {
    :play_or_pause => playback.play_or_pause()
    :fast_forward => playback.toggle_speed()
    :skip_to_end => playback.seek(day_minutes)
    :undo => game.step_back()
    :redo => game.step_forward()
    :cancel => game.cancel_stroke()
    :ask => hints.ask()
    :help => show_help(true)
  }
}
