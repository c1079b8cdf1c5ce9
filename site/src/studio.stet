// The design that's being worked on, its history, those that are set aside, and the size on show.
import json { Json }
import storage
import extra/undo { History }
import widgets/toasts
import ./rules/buyer_spec { BuyerSpec, Refusal }
import ./rules/design { Design }
import ./rules/outcome { Outcome }
import ./rules/replacement { Replacement }
import ./rules/sizes { BodySize }
import ./wording { no_room_to_set_aside }

data Shelf { designs: List<Design> = [] }
Shelf is Json

var history = History<Design>.new()
var chosen_size = BodySize.l

// The control that's being dragged, once that has changed something.
var dragged: Text? = none

live saved = storage.slot("design", Design {}, on.outside_change: forget_history())
live shelf = storage.slot("shelf", Shelf {})

pub live design = @saved.value
pub live set_aside = @shelf.value.designs
pub live outcomes = @design.sizes().map(size => Outcome(@design, size))

// If the range leaves out the chosen size, the nearest one stands in for it.
pub live outcome =
  @outcomes[(Int(@chosen_size) - Int(@design.smallest)).clamp(0, @outcomes.size - 1)]

// A change that there's no room to save leaves the text unreadable, but replaces the usual design.
pub live is_design_unreadable = @saved.is_unreadable and @design == Design {}
pub live is_shelf_unreadable = @shelf.is_unreadable

pub live can_undo = @history.can_undo()
pub live can_redo = @history.can_redo()

pub fn show_size(size: BodySize) { @chosen_size = size }

// Makes a change that's one step to undo. If a drag is under way, the rest of it is another step.
pub fn change(make_change: fn(edit Design)) {
  end_drag()
  changed = design_after(make_change) else return
  @history.record(@design)
  @saved.set(changed)
}

// All that one control changes until `end_drag` is one step to undo.
pub fn drag(control: Str, make_change: fn(edit Design)) {
  changed = design_after(make_change) else return
  if @dragged != control { @history.record(@design) }
  @dragged = control
  @saved.set(changed)
}

pub fn end_drag() { @dragged = none }

// It's none if the change leaves the design as it is, since that's nothing to save or undo.
fn design_after(make_change: fn(edit Design)) -> Design? {
  var changed = copy @design
  make_change(edit changed)
  if changed == @design { none } else { changed }
}

// Changes the buyer's spec as one step to undo, and returns what was refused.
pub fn change_spec(make_change: fn(edit BuyerSpec) -> List<Refusal>) -> List<Refusal> {
  var buyer = copy @design.buyer
  refusals = make_change(edit buyer)
  change(it => it.buyer = buyer)
  refusals
}

// Undo doesn't outlast its tab, so work that would be lost is set aside first. If there's no room
// to save it, nothing is replaced, and this says so and returns false.
pub fn replace_work(replacement: Replacement) -> ignorable Bool {
  if replacement.loses_work_in(@design) and not add_to_shelf_if_room(@design) {
    toasts.show(no_room_to_set_aside(replacement), kind: :error)
    return false
  }

  change(it => it = replacement.applied_to(it))
  true
}

// If there's no room to save the shelf, this tab still lists the design.
pub fn add_to_shelf(kept: Design) {
  @shelf.change(it => if not it.designs.has(kept) { it.designs.push(kept) })
}

// Returns false if the design couldn't be saved, and then doesn't list it as though it had been.
fn add_to_shelf_if_room(kept: Design) -> Bool {
  was_listed = @set_aside.has(kept)
  add_to_shelf(kept)
  is_saved = not @shelf.has_failed
  if not is_saved and not was_listed { discard(kept) }
  is_saved
}

pub fn discard(unwanted: Design) {
  @shelf.change(it => it.designs.retain(kept => kept != unwanted))
}

pub fn undo() {
  end_drag()
  var restored = copy @design
  if @history.undo(edit restored) { @saved.set(restored) }
}

pub fn redo() {
  end_drag()
  var restored = copy @design
  if @history.redo(edit restored) { @saved.set(restored) }
}

// Undo mustn't take back what was done in another tab.
fn forget_history() {
  end_drag()
  @history.clear()
}
