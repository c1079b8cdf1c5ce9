// What happens to a figure that's typed, in every field that takes one.
import random
import test_tabs { BrowserTab, css, wait }
import ../rules/buyer_spec { Cell }
import ../rules/design { Design }
import ../steps { enter, open_by_touch, open_spec, saved_design, spec_cell }

with test_tabs

// Each takes the whole numbers from `least` to nine more. None takes 300.
table Field | label: Str          | least: Int | refusal: Str {
  chest     | "S's chest"         | 91         | "S's chest must be 50 to 200 cm"
  hem       | "Hem rib, cm"       | 1          | "Hem rib must be 1 to 15 cm"
  cuff      | "Cuff rib, cm"      | 1          | "Cuff rib must be 1 to 15 cm"
  stitches  | "Stitches in 10 cm" | 11         | "This isn't valid."
  rows      | "Rows in 10 cm"     | 15         | "This isn't valid."
  tolerance | "Tolerance, ± cm"   | 1          | "This isn't valid."
}

fn Field.figure_in(self, design: Design) -> Text {
  match self {
    :chest =>
      design.buyer.get(Cell { measure: :chest, column: :size(:s) }).map(it => "{it}") else ""
    :hem => design.cut.ribs.hem.map(it => "{it}") else ""
    :cuff => design.cut.ribs.cuff.map(it => "{it}") else ""
    :stitches => "{design.gauge.stitches}"
    :rows => "{design.gauge.rows}"
    :tolerance => "{design.tolerance}"
  }
}

fn Field.input(self) -> Text {
  if self == :chest { css(".buyer-table input") } else { @label }
}

type Exit = key(Text) | click(Text) | tap(Text) | swipe(Text) | broken_touch(Text)

fn Exit.take_in(self, tab: BrowserTab) {
  match self {
    :key(key) => tab.press(key)
    :click(place) => tab.click(place)
    :tap(place) => tab.tap(place)
    :swipe(place) => {
      tab.finger_down(place, 60.0, 15.0)
      tab.finger_move(place, 20.0, 15.0)
      tab.finger_up()
    }
    :broken_touch(place) => {
      tab.finger_down(place, 60.0, 15.0)
      tab.cancel_touch()
    }
  }
}

fn exits(tab: BrowserTab) -> List<Exit> {
  in_table = [
    spec_cell(tab, :chest, "XS"),
    spec_cell(tab, :length, "S"),
    spec_cell(tab, :cuff, "In cm"),
    ".buyer-table th:nth-child(2)",
  ].map(it => css(it))
  elsewhere: List<Text> = ["All sizes", "Size XS", "Crew", "Stripe", css("h1")]

  var found: List<Exit> = [:key("enter"), :key("tab"), :key("shift+tab")]
  for place in in_table + elsewhere { found += [:click(place), :tap(place)] }
  for place in in_table + ["Stripe"] { found += [:swipe(place), :broken_touch(place)] }
  found
}

// Each figure that's typed and left must be kept, or refused with a message.
fn try_every_exit(field: Field) {
  tab = open_by_touch(1280)
  tab.type("Largest", "S")
  tab.tap("Buyer's spec")
  var wrong = List<(Exit, Text)>()
  for at, exit in exits(tab) {
    figure = field.least + at % 10
    for text in ["{figure}", "300"] {
      tab.reload()
      tab.tap("Buyer's spec")
      tab.tap(if field == :chest { css(spec_cell(tab, :chest, "S")) } else { field.label })
      tab.type(field.input(), text)
      expect not tab.has_text(css("body"), field.refusal)
      exit.take_in(tab)
      is_right = field.figure_in(saved_design(tab)) == "{figure}.0"
        and tab.has_text(css("body"), field.refusal) == (text == "300")
      if not is_right { wrong.push((exit, text)) }
    }
  }

  expect wrong == []
}

test "a cell's figure is kept or refused, however it's left" {
  set_time_limit(5m)
  try_every_exit(:chest)
}

test "a rib's depth is kept or refused, however it's left" {
  set_time_limit(5m)
  try_every_exit(:hem)
}

test "a density is kept or refused, however it's left" {
  set_time_limit(5m)
  try_every_exit(:stitches)
}

test "a figure is kept when a finger paints the chart" {
  set_time_limit(120s)
  tab = open_by_touch(1280)
  for control in ["Edit the chart", Field.hem.label] { tab.tap(control) }
  tab.type(Field.hem.label, "8")
  tab.finger_down(css("#chart"), 0.5, 0.5)
  tab.finger_move(css("#chart"), 3.5, 0.5)
  tab.finger_up()
  expect saved_design(tab).cut.ribs.hem == 8 and saved_design(tab).pattern != Design {}.pattern
}

test "a figure outlasts a drag of the mouse, whether that began before it was typed or in its field" {
  set_time_limit(120s)
  is_in_field = each(false, true)
  tab = open_spec()
  tab.hover(css(spec_cell(tab, :chest, "S")))
  tab.pointer_down()
  if is_in_field { tab.pointer_up() }
  for key in ["9", "8"] { tab.press(key) }
  if is_in_field {
    tab.hover(Field.chest.input())
    tab.pointer_down()
  }

  tab.hover(css(spec_cell(tab, :length, "S")))
  tab.pointer_up()
  tab.press("enter")
  expect Field.chest.figure_in(saved_design(tab)) == "98.0"
}

// What the page should hold, going by README.md. `designs` has each version's figures, in the order
// of Field.all, and `typed` is what has been typed in `field` and not entered.
data Model {
  designs: List<List<Text>>,
  at: Int = 0,
  field: Field = :hem,
  typed: Text? = none,
  undone_typing: Text? = none,
}

fn Model.enter(edit self) {
  @undone_typing = none
  text = @typed.take() else return
  if text == "300" { return }
  var figures = copy @designs[@at]
  figures[Int(@field)] = "{text}.0"
  if figures == @designs[@at] { return }
  @designs = @designs[..@at + 1] + [figures]
  @at += 1
}

fn Model.undo(edit self) {
  @undone_typing = @typed.take()
  if @undone_typing is none { @at = max(@at - 1, 0) }
}

fn Model.redo(edit self) {
  if @typed is none { @typed = @undone_typing.take() }
  if @typed is none { @at = min(@at + 1, @designs.size - 1) }
}

fn figures_in(design: Design) -> List<Text> { Field.all.map(it => it.figure_in(design)) }

fn expect_as_modeled(tab: BrowserTab, model: Model) {
  expect figures_in(saved_design(tab)) == model.designs[model.at]
  for field in Field.all {
    if field == model.field and model.typed is some(text) {
      expect tab.value(field.input()) == text
    } else if tab.count(field.input()) > 0 {
      figure = model.designs[model.at][Int(field)]
      shown = tab.value(field.input())
      expect shown == figure or "{shown}.0" == figure
    }
  }
}

fn go_to(tab: BrowserTab, field: Field) {
  // The page would take a quick tap in the same place for half of a double tap.
  wait(600ms)
  is_shut = tab.count(field.input()) == 0
  tab.tap(if is_shut { css(spec_cell(tab, :chest, "S")) } else { field.input() })
}

// Each run takes seconds, so the steps are drawn from a few seeds. A touch screen makes it run in
// Chromium, whose own history of the fields is what has to be kept out.
test "a field shows the design's figure or its own typing, and the keys undo just one of the two" {
  set_time_limit(5m)
  var dice = random.new(each(0..4)), model = Model { designs: [figures_in(Design {})] }
  tab = open_by_touch(1280)
  tab.tap("Buyer's spec")
  for _ in 0..80 {
    match dice.below(12) {
      0 | 1 => {
        field = Field.all[dice.below(Field.all.size)]
        if field != model.field { model.enter() }
        model.field = field
        go_to(tab, field)
      }
      2..=5 => {
        go_to(tab, model.field)

        // There are few figures, so that one often comes back after it's been undone.
        text = if dice.below(5) == 0 { "300" } else { "{model.field.least + dice.below(2)}" }
        tab.type(model.field.input(), text)
        (model.typed, model.undone_typing) = (text, none)
        if dice.below(2) == 0 {
          tab.press("enter")
          model.enter()

          // A density or a tolerance that's refused stays in its field, and is marked.
          if tab.count(css(":invalid")) > 0 { model.typed = text }
        }
      }
      6..=8 => {
        tab.press("ctrl+z")
        model.undo()
      }
      9 | 10 => {
        tab.press("ctrl+shift+z")
        model.redo()
      }
      else => if not tab.is_disabled("Undo") {
        tab.click("Undo")
        model.enter()
        model.undo()
      }
    }

    expect_as_modeled(tab, model)
  }

  expect model.designs.size > 1
}

test "in a cell that a key has opened, the keys undo its typing and no other field's" {
  set_time_limit(120s)
  tab = open_by_touch(1280)
  enter(tab, Field.stitches.label, "25")
  tab.click("Buyer's spec")
  tab.click(css(spec_cell(tab, :chest, "S")))
  for key in ["9", "ctrl+z"] { tab.press(key) }
  expect tab.value(Field.chest.input()) == "" and saved_design(tab).gauge.stitches == 25
  for key in ["ctrl+shift+z", "8", "enter", "up", "f2"] { tab.press(key) }
  expect tab.value(Field.chest.input()) == "98.0"

  // The cell is open, but nothing's been typed in it.
  tab.press("ctrl+z")
  expect figures_in(saved_design(tab)) == ["", "", "", "25.0", "30.0", "3.0"]
  for key in ["9", "7", "enter"] { tab.press(key) }
  expect Field.chest.figure_in(saved_design(tab)) == "97.0"
}

test "a field that has the cursor and no typing follows a change in another tab" {
  set_time_limit(120s)
  field = each(Field.chest, Field.hem, Field.stitches)
  (first, second) = (open_by_touch(1280), open_by_touch(1280))
  for tab in [first, second] { tab.tap("Buyer's spec") }
  go_to(first, field)
  go_to(second, field)
  enter(second, field.input(), "{field.least}")
  expect first.count(field.input()) == 0 or first.value(field.input()) == "{field.least}.0"
  first.tap("All sizes")
  expect field.figure_in(saved_design(first)) == "{field.least}.0"
}

test "a figure that's refused can be undone in its field, and one that was undone can be typed again" {
  set_time_limit(120s)
  stitches = Field.stitches.label
  tab = open_by_touch(1280)
  for text in ["25", "300"] { enter(tab, stitches, text) }
  tab.press("ctrl+z")
  expect tab.value(stitches) == "25.0" and tab.count(css(":invalid")) == 0
  tab.press("ctrl+z")
  expect tab.value(stitches) == "22.0" and saved_design(tab).gauge.stitches == 22
  enter(tab, stitches, "25")
  tab.type(stitches, "26")
  for key in ["ctrl+z", "ctrl+shift+z", "tab"] { tab.press(key) }
  expect saved_design(tab).gauge.stitches == 26
}

test "typing that's been undone and redone is still refused, with a message" {
  set_time_limit(120s)
  (field, exit) = (each(Field.chest, Field.hem, Field.stitches), each("enter", "tab"))
  tab = open_by_touch(1280)
  tab.tap("Buyer's spec")
  go_to(tab, field)
  tab.type(field.input(), "300")
  for key in ["ctrl+z", "ctrl+shift+z", exit] { tab.press(key) }
  expect tab.has_text(css("body"), field.refusal) and saved_design(tab) == Design {}
}

test "a density that's emptied goes back to its figure, with no message and nothing to undo" {
  set_time_limit(120s)
  tab = open_spec()
  tab.type(Field.rows.label, "")
  tab.press("tab")
  expect tab.value(Field.rows.label) == "30.0" and tab.is_disabled("Undo")
  expect tab.count(css(".toast, #notices > *, :invalid")) == 0

  // One that's refused does get a message.
  tab.type(Field.rows.label, "300")
  tab.press("tab")
  expect tab.count(css(".toast, #notices > *, :invalid")) > 0
}
