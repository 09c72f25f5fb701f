// The keyboard's shortcuts.
import widgets/shortcuts { Command }
import ../state/editor
import ../state/playback
import ../state/viewer
import ./drags

pub type Shortcut = play | step_back | step_on | walk | tip_body | undo | redo | cancel

pub const commands: List<Command<Shortcut>> = [
  Command { id: :play, label: "Play or pause", keys: "p" },
  Command { id: :step_back, label: "Step back a tick", keys: "," },
  Command { id: :step_on, label: "Step on a tick", keys: "." },
  Command { id: :walk, label: "Walk around, or stop", keys: "w" },
  Command { id: :tip_body, label: "Raise or lower the body", keys: "b" },
  Command { id: :undo, label: "Undo", keys: "mod+z" },
  Command { id: :redo, label: "Redo", keys: "mod+shift+z" },
  Command { id: :cancel, label: "Cancel a drag", keys: "escape" },
]

var listener = shortcuts.Listener()

pub fn press(event: KeyEvent) {
  shortcut = @listener.press(event, commands) else return
  match shortcut {
    :play => playback.toggle()
    :step_back => playback.pause_at(playback.tick - 1)
    :step_on => playback.pause_at(playback.tick + 1)
    :walk => viewer.toggle_walking()
    :tip_body => viewer.set_pose(if viewer.pose == :raised { :lowered } else { :raised })
    :undo => editor.undo()
    :redo => editor.redo()
    :cancel => drags.cancel()
  }
}
