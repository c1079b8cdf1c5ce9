// The keys for undo and redo. In a text field, typing.stet decides what they do.
import widgets/shortcuts
import ../studio

pub type Step = undo | redo

const commands = [
  shortcuts.Command { id: Step.undo, label: "Undo", keys: "mod+z" },
  shortcuts.Command { id: Step.redo, label: "Redo", keys: "mod+shift+z" },
]

var listener = shortcuts.Listener()

// The step that a key asks for, unless it's pressed in a text field.
pub fn step_asked_by(event: KeyEvent) -> Step? { @listener.press(event, commands) }

pub fn step_design(step: Step) {
  match step {
    :undo => studio.undo()
    :redo => studio.redo()
  }
}

pub fn run_shortcut(event: KeyEvent) {
  if step_asked_by(event) is some(step) { step_design(step) }
}
