// The keyboard's shortcuts.
import widgets/shortcuts { Command }
import ./bench
import ./editing
import ./hands
import ./sound/web_speaker
import ./trials

pub type Shortcut = scatter | stop | knock | trial | pause | mute | undo | remove | let_go | explain

pub const all: List<Command<Shortcut>> = [
  Command { id: Shortcut.scatter, label: "Start or scatter them", keys: "s" },
  Command { id: Shortcut.stop, label: "Stop them all", keys: "x" },
  Command { id: Shortcut.knock, label: "Knock on the table", keys: "k" },
  Command { id: Shortcut.trial, label: "Run a trial", keys: "r" },
  Command { id: Shortcut.pause, label: "Pause or go on", keys: "p" },
  Command { id: Shortcut.mute, label: "Turn the sound off or on", keys: "m" },
  Command { id: Shortcut.undo, label: "Undo a change", keys: "mod+z" },
  Command { id: Shortcut.remove, label: "Remove what's selected", keys: "delete" },
  Command { id: Shortcut.let_go, label: "End a drag, and deselect", keys: "escape" },
  Command { id: Shortcut.explain, label: "Show this help", keys: "?" },
]

var listener = shortcuts.Listener()
pub var is_explaining = false

pub fn explain(is_shown: Bool) { @is_explaining = is_shown }

pub fn hear(event: KeyEvent) {
  // A key that's kept down mustn't turn a switch on and off, as Enter would on any button.
  if event.repeat and event.key == "Enter" { event.prevent_default() }
  match @listener.press(event, all) else return {
    :knock | :trial | :pause | :mute if event.repeat => {}
    :scatter => bench.scatter()
    :stop => bench.stop_all()
    :knock => bench.knock()
    :trial => trials.run()
    :pause => bench.toggle_pause()
    :mute => web_speaker.toggle_mute()
    :undo => editing.undo()
    :remove => if bench.selected is some(piece) { editing.remove(piece) }
    :let_go => {
      hands.cancel_all()
      bench.select(none)
    }
    :explain => explain(true)
  }
}
