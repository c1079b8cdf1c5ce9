// What happens to a figure from when it's typed until it's entered, in every field that takes one.
//
// A figure is entered by Enter, or by leaving its field. The field's owner then keeps it, or
// refuses it with a message. Until then it's only typing, which the undo keys take back and bring
// back without touching the design.
import browser
import fields
import extra/data_table
import extra/data_table/grid
import widgets/toasts
import ../rules/design { Tolerance }
import ../rules/gauge { RowDensity, StitchDensity }
import ./undo_keys { Step, step_asked_by, step_design }

// A field in the side bar. `figure` is the design's, and `on.enter` gets whatever was typed.
pub view TextField(label: Str, figure: Str, on.enter: Text, ...SideBarField) {
  <SideBarField label={label} shown={figure} value={figure} on.change={on.enter(value)} .../>
}

// In these three, Stet reads the number, refuses one that its type doesn't allow, and puts the
// figure back if the field is emptied. It has to see the type, so they can't be one generic view.
pub view StitchesField(label: Str, figure: StitchDensity, on.enter: StitchDensity) {
  <SideBarField label={label} shown="{figure}" value={figure} on.change={on.enter(value)}/>
}

pub view RowsField(label: Str, figure: RowDensity, on.enter: RowDensity) {
  <SideBarField label={label} shown="{figure}" value={figure} on.change={on.enter(value)}/>
}

pub view ToleranceField(label: Str, figure: Tolerance, on.enter: Tolerance) {
  <SideBarField label={label} shown="{figure}" value={figure} on.change={on.enter(value)}/>
}

view SideBarField(label: Str, shown: Str, ...input) {
  <FieldUndo figure={shown}><label>{label}<input inputmode="decimal" .../></label></FieldUndo>
}

// The field in a grid's open cell. `record` is its line, as the design has it now.
pub view CellField<T: fields.Fields + Owned + Copy>(
  table: data_table.table<T>,
  cursor: grid.cursor<T>,
  editing: grid.Editing<T>,
  record: T,
) {
  <FieldUndo figure={table.cell_text(record, editing.column.field)} on.leave={cursor.cancel()}>
    <grid.Editor cursor={cursor} editing={editing}/>
  </FieldUndo>
}

// The grid opens a cell at a key, and enters its figure when it's left. This adds what it lacks.
pub helper cell_typing<T: fields.Fields + Owned + Copy + Equal>(
  table: data_table.table<T>,
  cursor: grid.cursor<T>,
) {
  // A phone has no key to open a cell with.
  pub fn open_by_touch(event: PointerEvent) {
    if event.touch and cursor.editing is none { cursor.open() }
  }

  // The grid drops what's typed if a drag selects another line. After a tap it takes one to be
  // still under way, so the next finger to land on a cell would do that.
  pub fn stop_selecting() {
    if cursor.editing is not none { cursor.end_drag() }
  }

  // Another tab may change a cell that's open here, with nothing typed in it.
  task close_outdated_cell {
    restart on table.records

    editing = cursor.editing else return
    row = table.page.first_where(it => it.id == editing.row_id) else return
    opened_with = table.cell_text(editing.record, editing.column.field)
    now = table.cell_text(row.record, editing.column.field)
    if editing.text == opened_with and now != opened_with { cursor.cancel() }
  }
}

// A mouse that's pressed anywhere else leaves the field that has the cursor. A finger can work some
// controls without leaving it. Those are marked `data-leaves-field`, so that this does.
pub fn leave_field_by_touch(event: PointerEvent) {
  if not event.touch and not event.pen { return }
  touched = browser.event_of(event.handle)?.target?.as<Element>() else return
  if touched.closest("[data-leaves-field]") is none { return }
  field = document.active_element?.as<HTMLInputElement>() else return
  if field.type == "text" and not field.contains(touched) { leave(field) }
}

action leave(field: HTMLInputElement) {
  overlap if running

  field.blur()

  // Stet marks a field that it refuses, but doesn't say why if it was code that left it.
  await next_draw()
  if not field.validity.valid {
    label = field.closest("label")?.text_content else return
    toasts.show("{label}: {field.validation_message}", kind: :error)
  }
}

// What the undo keys find in a field. It has typing that isn't entered, or it has just had that
// taken back, or else it only shows the design's figure.
type FieldState = typing(Text) | typing_undone(Text) | showing_figure

// This goes round each text field, in place of the browser's own history, which would bring back
// figures that aren't the design's. `figure` is the design's, as the field shows it.
// `on.leave` comes just before a key changes the design.
view FieldUndo(figure: Str, on.leave, children: view()) {
  var is_entered = false
  var undone_typing: Text? = none

  fn state_of(field: HTMLInputElement) -> FieldState {
    // What's been entered may be spelled another way, and what's been refused is still typing.
    is_accepted = @is_entered and field.validity.valid
    if field.value != figure and not is_accepted { return :typing(field.value) }
    if @undone_typing is some(text) { :typing_undone(text) } else { :showing_figure }
  }

  fn take_step(step: Step) {
    field = document.active_element?.as<HTMLInputElement>() else return
    match (state_of(field), step) {
      (:typing(text), :undo) => {
        retype(field, figure)
        @undone_typing = text
      }
      (:typing(_), :redo) => return
      (:typing_undone(text), :redo) => {
        retype(field, text)
        note_typing(is_entered: false)
      }
      (:typing_undone(_), :undo) | (:showing_figure, _) => {
        @undone_typing = none

        // A field only takes a new figure once it's been left, as it is for a button.
        field.blur()
        field.focus()
        on.leave()
        step_design(step)
      }
    }
  }

  fn note_typing(is_entered: Bool) {
    @is_entered = is_entered
    @undone_typing = none
  }

  fn hear_key(event: KeyEvent) {
    if event.key == "Enter" { note_typing(is_entered: true) }
    if step_asked_by(KeyEvent { ..event, in_text_field: false }) is some(step) { take_step(step) }
  }

  // The browser's menus have an Undo and a Redo too. An `on.input` here would stop Stet from saying
  // why it refuses a figure at a click on the table.
  fn hear_edit(event: TextEvent) {
    step: Step = match event.input_type {
      "historyUndo" => :undo
      "historyRedo" => :redo
      "insertLineBreak" => return
      else => return note_typing(is_entered: false)
    }

    event.prevent_default()
    take_step(step)
  }

  <div
    on.keydown={hear_key(event)}
    on.beforeinput={hear_edit(event)}
    on.focusout={note_typing(is_entered: true)}
  >
    children()
  </div>
}

// Unlike setting the field's value, this counts as typing, so that leaving the field enters it.
fn retype(field: HTMLInputElement, text: Str) {
  field.select()
  _ = document.exec_command(:insert_text, text)

  // The mark of a refusal was for the old text.
  field.set_custom_validity("")
}
