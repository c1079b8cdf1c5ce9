// Undo and redo by the keys, on the page and in a field.
import browser
import widgets/shortcuts
import ../studio

type Step = undo | redo

const commands = [
  shortcuts.Command { id: Step.undo, label: "Undo", keys: "mod+z" },
  shortcuts.Command { id: Step.redo, label: "Redo", keys: "mod+shift+z" },
]

var listener = shortcuts.Listener()

fn step_design(step: Step) {
  match step {
    :undo => studio.undo()
    :redo => studio.redo()
  }
}

// This leaves out the keys that are pressed in a text field, which are for `FieldUndo`.
pub fn run_shortcut(event: KeyEvent) {
  if @listener.press(event, commands) is some(step) { step_design(step) }
}

// This goes round each text field, in place of the browser's own history, which would bring back
// figures that aren't the design's. `figure` is the design's, as the field shows it.
// `on.leave` comes just before a key changes the design.
pub view FieldUndo(figure: Str, on.leave, children: view()) {
  var is_entered = false
  var undone_typing: Text? = none

  fn take_step(step: Step) {
    field = document.active_element?.as<HTMLInputElement>() else return

    // What's been entered may be spelled another way, and what's been refused is still typing.
    text = field.value
    if text != figure and not (@is_entered and field.validity.valid) {
      if step == :redo { return }
      retype(field, figure)
      @undone_typing = text
    } else if @undone_typing.take() is some(undone) and step == :redo {
      retype(field, undone)
      @is_entered = false
    } else {
      // A field only takes a new figure once it's been left, as it is for a button.
      field.blur()
      field.focus()
      on.leave()
      step_design(step)
    }
  }

  fn note_typing(is_entered: Bool) {
    @is_entered = is_entered
    @undone_typing = none
  }

  // The browser's menus have an Undo and a Redo too. An `on.input` here would stop Stet from saying
  // why it refuses a figure at a click on the table.
  fn hear_edit(event: TextEvent) {
    step: Step = match event.input_type {
      "historyUndo" => :undo
      "historyRedo" => :redo
      "insertLineBreak" => return
      else => return note_typing(is_entered: false)
    }

    event.prevent_default()
    take_step(step)
  }

  <div
    on.keydown={
      if event.key == "Enter" { note_typing(is_entered: true) }
      outside_field = KeyEvent { ..event, in_text_field: false }
      if @listener.press(outside_field, commands) is some(step) { take_step(step) }
    }
    on.beforeinput={hear_edit(event)}
    on.focusout={note_typing(is_entered: true)}
  >
    children()
  </div>
}

// Unlike setting the field's value, this counts as typing, so that leaving the field enters it.
fn retype(field: HTMLInputElement, text: Str) {
  field.select()
  _ = document.exec_command(:insert_text, text)

  // The mark of a refusal was for the old text.
  field.set_custom_validity("")
}
