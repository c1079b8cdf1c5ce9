import test_tabs { BrowserTab, css, open_blank_tab, open_tab, wait }
import ../drawing/flat_lay
import ../drawing/point { Point }
import ../rules/sweater { Sweater }
import ../steps {
  buyers_figures, copy_link, enter, knitting_sheet_from, offers, open_by_touch, open_spec,
  saved_design, spec_cell, type_cell, verdicts, yarn_painted,
}

with test_tabs

const tolerance = "Tolerance, ±"
const clashing = "Can't be knitted"

fn faint_figure(tab: BrowserTab, measure: Measure, heading: Str) -> Text {
  tab.texts(css("{spec_cell(tab, measure, heading)} .own")).join(" ")
}

fn marked(tab: BrowserTab) -> List<Text> { tab.texts(css(".clash + .figure")) }

test "the table has a line for each measurement, and a column for each size in the range" {
  tab = open_spec()
  tab.type("Smallest", "M")
  tab.type("Largest", "L")
  expect tab.texts(css(".buyer-table th")) == ["In cm", "M", "L", tolerance]
  expect tab.texts(css(".buyer-table td:first-child"))[..4]
    == ["Chest", "Body length", "Shoulders (unused)", "Armhole depth"]
  expect tab.texts(css(".own")).chunks(3).map(it => it.join(" ")) == [
    "104.0 112.0 3.0", "62.0 64.0 3.0", "40.0 42.0 3.0", "23.0 24.5 3.0", "17.0 17.5 3.0",
    "8.5 8.7 3.0", "35.5 38.0 3.0", "21.0 22.0 3.0", "45.0 46.0 3.0",
  ]
  expect tab.has_text(css("main"), "Shoulders count only with a set-in sleeve.")
  tab.click("Set-in")
  expect tab.texts(css(".buyer-table td:first-child"))[2] == "Shoulders"
}

test "figures stay through a change of shape or range, a reload and a link" {
  set_time_limit(120s)
  tab = open_spec()
  tab.type("Largest", "L")
  type_cell(tab, :chest, "M", "108")
  type_cell(tab, :chest, "L", "119")
  type_cell(tab, :length, "M", "65,5")
  figures: List<Text> = ["108.0", "119.0", "65.5"]
  expect buyers_figures(tab) == figures and verdicts(tab) == List.filled(4, "Fits")
  expect faint_figure(tab, :upper_arm, "M") == "35.5"
  tab.click("Oversized")
  expect buyers_figures(tab) == figures and faint_figure(tab, :upper_arm, "M") == "40.5"
  expect tab.texts(css(".sizes .chest"))[2] == "109.1 cm"

  tab.type("Largest", "S")
  expect buyers_figures(tab) == []
  tab.reload()
  tab.type("Largest", "L")
  tab.click("Buyer's spec")
  expect buyers_figures(tab) == figures
  receiver = open_tab(copy_link(tab), browser: "colleague")
  receiver.click("Buyer's spec")
  expect buyers_figures(receiver) == figures
}

test "a tolerance counts in every size until its cell is emptied" {
  set_time_limit(120s)
  tab = open_spec()
  usual = verdicts(tab)
  type_cell(tab, :neck_width, tolerance, "0.3")
  expect verdicts(tab) == ["Out of tolerance"] + usual[1..6].list() + ["Out of tolerance"]
  type_cell(tab, :neck_width, tolerance, "")
  expect verdicts(tab) == usual and buyers_figures(tab) == []
  type_cell(tab, :chest, tolerance, "2")
  expect verdicts(tab)[1..4] == List.filled(3, "Motif doesn't fit") and verdicts(tab)[4] == "Fits"
  for control in ["Garment", "Size S"] { tab.click(control) }
  expect tab.count(css(".remedies")) == 1 and not offers(tab).any(it => it.starts_with("Allow"))
}

test "what isn't a figure within the limits is refused, and the page says what's allowed" {
  set_time_limit(120s)
  tab = open_spec()
  type_cell(tab, :chest, "M", "108")
  type_cell(tab, :chest, "M", each("104.25", "49.9", "big"))
  expect tab.is_visible("M's chest must be 50 to 200 cm, with one decimal at most.")
  type_cell(tab, :cuff, tolerance, "0")
  expect tab.is_visible("The tolerance for cuff must be 0.1 to 10 cm, with one decimal at most.")
  expect buyers_figures(tab) == ["108.0"]
  tab.press("ctrl+z")
  expect buyers_figures(tab) == [] and tab.is_disabled("Undo")
}

test "figures that clash are kept, and their cells are marked" {
  set_time_limit(120s)
  tab = open_spec()
  type_cell(tab, :cuff, "L", "38.1")
  expect verdicts(tab)[3] == clashing and marked(tab) == ["38.0", "38.1"]
  expect tab.is_visible("The cuff, 38.1 cm, is wider than the upper arm, 38.0 cm.")
  type_cell(tab, :cuff, "L", "38.0")
  expect verdicts(tab)[3] == "Fits" and marked(tab) == []
}

test "shoulders count only with a set-in sleeve" {
  set_time_limit(120s)
  tab = open_spec()
  tab.click("Set-in")
  type_cell(tab, :shoulders, "L", "54.6")
  expect verdicts(tab)[3] == clashing and marked(tab) == ["112.0", "54.6"]
  expect tab.is_visible(
    "The shoulders, 54.6 cm, are wider than half the knitted chest of 109.1 cm."
  )
  tab.click("Raglan")
  expect verdicts(tab)[3] == "Fits" and marked(tab) == []
  tab.click("Set-in")
  expect verdicts(tab)[3] == clashing
  type_cell(tab, :shoulders, "L", "54.5")
  expect verdicts(tab)[3] == "Fits"
}

test "a drop sleeve's own upper arm follows the buyer's armhole" {
  set_time_limit(120s)
  tab = open_spec()
  tab.click("Drop")
  type_cell(tab, :armhole, "L", "25")
  expect (faint_figure(tab, :upper_arm, "L"), faint_figure(tab, :cuff, "L")) == ("50.0", "22.0")
  tab.click("Garment")
  expect tab.texts(css(".measurements td"))[20..24] == ["Upper arm", "50.0", "50.0", "0.0"]
  expect tab.is_visible("L: Fits")
  tab.click("Buyer's spec")
  type_cell(tab, :upper_arm, "L", "48")
  expect verdicts(tab)[3] == clashing and marked(tab) == ["25.0", "48.0"]
}

test "a cell's figure is kept by clicking elsewhere" {
  set_time_limit(120s)
  tab = open_spec()
  tab.click(css(spec_cell(tab, :chest, "S")))
  for key in ["9", "8"] { tab.press(key) }
  tab.click(css(spec_cell(tab, :length, "S")))
  for key in ["6", "1"] { tab.press(key) }
  for control in ["All sizes", "Buyer's spec"] { tab.click(control) }
  expect buyers_figures(tab) == ["98.0", "61.0"]
}

test "a figure that's being typed in one tab doesn't wipe out another tab's" {
  set_time_limit(120s)
  (first, second) = (open_spec(), open_spec())
  first.click(css(spec_cell(first, :chest, "M")))
  for key in ["1", "0"] { first.press(key) }
  type_cell(second, :chest, "L", "119")
  for key in ["8", "enter"] { first.press(key) }
  expect buyers_figures(first) == ["108.0", "119.0"]
    and buyers_figures(second) == ["108.0", "119.0"]
}

test "the keys reach every cell on a phone, and nothing moves while one is open" {
  set_time_limit(120s)
  tab = open_spec()
  tab.resize(390, 800)
  tab.click(css(spec_cell(tab, :chest, "XS")))
  below = tab.bounding_box(css(spec_cell(tab, :length, "XS")))
  for key in ["down", "down", "up", "up", "9"] { tab.press(key) }
  expect (tab.bounding_box(css(spec_cell(tab, :length, "XS"))).y - below.y).abs() < 1.0
  for key in ["escape", "end"] { tab.press(key) }
  last = tab.bounding_box(css(spec_cell(tab, :chest, tolerance)))
  expect last.x + last.width <= 390.0 and buyers_figures(tab) == []
}

fn open_s_to_l() -> BrowserTab {
  tab = open_spec()
  tab.type("Smallest", "S")
  tab.type("Largest", "L")
  tab
}

fn paste_on(tab: BrowserTab, measure: Measure, heading: Str, text: Str) {
  tab.click(css(spec_cell(tab, measure, heading)))
  tab.paste("Buyer's measurements", text)
}

fn refusals(tab: BrowserTab) -> List<Text> { tab.texts(css(".refusals p")) }

test "a paste fills rightward and downward, as one step to undo" {
  set_time_limit(120s)
  tab = open_s_to_l()
  end = each("\n", "\r\n")
  paste_on(tab, :chest, "S", "88\t98.5\t109{end}59\t\t63{end}")
  expect buyers_figures(tab) == ["88.0", "98.5", "109.0", "59.0", "63.0"]
  expect verdicts(tab) == List.filled(3, "Fits")
  tab.click("All sizes")
  expect tab.texts(css(".entry > :first-child"))[3..9]
    == ["87.3", "98.2", "109.1", "59.0", "62.0", "63.0"]
  for control in ["Buyer's spec", "Undo"] { tab.click(control) }
  expect buyers_figures(tab) == [] and tab.count(css(".sizes button")) == 3

  paste_on(tab, :chest, "S", "88\t98.5\t109{end}59\t\t630{end}")
  expect buyers_figures(tab) == [] and not tab.is_disabled("Redo")
  expect refusals(tab) == ["L's body length must be 30 to 110 cm, with one decimal at most."]
  tab.click("Redo")
  expect refusals(tab) == []
}

test "a paste runs on into the tolerance column, and a blank empties its cell" {
  set_time_limit(120s)
  tab = open_s_to_l()
  paste_on(tab, :cuff, "L", "22\t0,5\n46\t1")
  expect buyers_figures(tab) == ["22.0", "0.5", "46.0", "1.0"]
  paste_on(tab, :cuff, "L", "\n45\t\n")
  expect buyers_figures(tab) == ["0.5", "45.0"]
  paste_on(tab, :sleeve, "L", "\r\n")
  expect buyers_figures(tab) == ["0.5"]
}

test "a paste that falls outside the table changes nothing, and the page says where" {
  set_time_limit(120s)
  tab = open_s_to_l()
  paste_on(tab, :cuff, "L", "22\t1\t1\n460\n1\n1\n")
  expect refusals(tab) == [
    "L's sleeve seam must be 5 to 70 cm, with one decimal at most.",
    "Line 1 of the paste falls outside the table from cell 3 on, past the tolerance column.",
    "The paste falls outside the table from line 3 on, below the sleeve seam.",
  ]
  paste_on(tab, :chest, "In cm", "88\t98\n")
  expect refusals(tab).size == 1 and refusals(tab)[0].contains("on the names of the measurements")
  expect buyers_figures(tab) == []
}

test "a spreadsheet's cells can be pasted on a cell that's open, and so can part of a figure" {
  set_time_limit(120s)
  tab = open_s_to_l()
  tab.click(css(spec_cell(tab, :chest, "M")))
  tab.press("1")
  tab.paste(css(".buyer-table input"), "08")
  tab.press("enter")
  tab.press("6")
  tab.paste(css(".buyer-table input"), "61\t63\n")
  expect buyers_figures(tab) == ["108.0", "61.0", "63.0"]
  tab.press("ctrl+z")
  expect buyers_figures(tab) == ["108.0"]
}

test "a child's column can be pasted, and is drawn whole" {
  set_time_limit(120s)
  tab = open_spec()
  tab.type("Largest", "XS")
  paste_on(tab, :chest, "XS", "66\n42\n26\n15\n14\n6\n25\n15\n30\n")
  expect verdicts(tab) == ["Fits"] and tab.texts(css(".sizes .chest")) == ["65.5 cm"]
  tab.click("Row by row")
  expect tab.texts(css(".account b"))[0] == "73" and tab.is_visible("Cast-on, with 118 rows to go")

  tab.click("Garment")
  wait(1s)
  design = saved_design(tab)
  frame = flat_lay.scene(design, Sweater(design, :xs), false).frame

  // These are the hem, both cuffs and the neckband, and then beside, below and above them.
  knitted = [Point(0.0, -235.0), Point(290.0, -240.0), Point(-290.0, -240.0), Point(0.0, 125.0)]
  bare = [Point(205.0, -235.0), Point(0.0, -255.0), Point(0.0, 200.0)]
  expect knitted.map(it => yarn_painted(tab, "#sweater", frame, it)) == List.filled(4, "A")
  expect bare.map(it => yarn_painted(tab, "#sweater", frame, it)) == List.filled(3, "-")
}

test "the side bar counts every cell that's filled" {
  set_time_limit(120s)
  tab = open_spec()
  expect tab.texts(css("aside .filled-cells")) == ["The buyer's spec has 0 cells filled."]
  paste_on(tab, :chest, "3XL", "140\t2\n70")
  expect tab.is_visible("The buyer's spec has 3 cells filled.")
  tab.type("Largest", "L")
  expect tab.is_visible(
    "The buyer's spec has 3 cells filled, 2 of them outside the range of sizes."
  )
}

test "a cell can be opened by touch, and keeps its figure when another is tapped" {
  set_time_limit(120s)
  tab = open_blank_tab()
  tab.add_touch_screen()
  tab.visit("/")
  tab.tap("Buyer's spec")
  tab.tap(css(spec_cell(tab, :chest, "S")))
  tab.type(css(".buyer-table input"), "98,5")
  tab.tap(css(".buyer-table input"))
  expect tab.value(css(".buyer-table input")) == "98,5"
  tab.tap(css(spec_cell(tab, :length, "S")))
  enter(tab, css(".buyer-table input"), "61")
  expect buyers_figures(tab) == ["98.5", "61.0"]
}

fn tap_and_type(tab: BrowserTab, measure: Measure, heading: Str, text: Str) {
  tab.tap(css(spec_cell(tab, measure, heading)))
  tab.type(css(".buyer-table input"), text)
}

test "figures that are tapped in down a column are all kept, each as a step to undo" {
  set_time_limit(120s)
  tab = open_by_touch(each(390, 1280))
  tab.tap("Buyer's spec")
  tap_and_type(tab, :chest, "XS", "92")
  tap_and_type(tab, :length, "XS", "60")
  tab.press("enter")
  sheet = knitting_sheet_from(tab, by_touch: true)
  expect sheet.contains("Size XS: Motif doesn't fit")
  expect sheet.contains("Chest: 92.7 cm (+0.7 from the buyer's 92.0)")
  expect sheet.contains("Body length: 60.0 cm (0.0 from the buyer's 60.0)")
  tab.tap("Undo")
  expect buyers_figures(tab) == ["92.0"]
  tab.tap("Undo")
  expect buyers_figures(tab) == []
}

test "a correction is kept or refused when a finger taps the cell below, or swipes the table" {
  set_time_limit(120s)
  tab = open_by_touch(390)
  tab.tap("Buyer's spec")
  tap_and_type(tab, :chest, "XS", "88")
  tab.press("enter")
  below = css(spec_cell(tab, :length, "XS"))
  tap_and_type(tab, :chest, "XS", "90")
  tab.tap(below)
  expect buyers_figures(tab) == ["90.0"]

  tap_and_type(tab, :chest, "XS", "89")
  swiped = css(spec_cell(tab, :armhole, "S"))
  tab.finger_down(swiped, 60.0, 15.0)
  tab.finger_move(swiped, 20.0, 15.0)
  tab.finger_up()
  expect buyers_figures(tab) == ["89.0"]

  tap_and_type(tab, :chest, "XS", "300")
  tab.tap(below)
  expect buyers_figures(tab) == ["89.0"]
  expect tab.is_visible("XS's chest must be 50 to 200 cm, with one decimal at most.")
}

test "a paste that's refused leaves what was being typed" {
  set_time_limit(120s)
  tab = open_s_to_l()
  tab.click(css(spec_cell(tab, :length, "M")))
  for key in ["6", "1"] { tab.press(key) }
  tab.paste(css(".buyer-table input"), "62\t630\n")
  expect refusals(tab) == ["L's body length must be 30 to 110 cm, with one decimal at most."]
  tab.press("enter")
  expect buyers_figures(tab) == ["61.0"]
}

test "a paste starts at the top left of the selected cells, and Delete empties them in one step" {
  set_time_limit(120s)
  tab = open_spec()
  tab.click(css(spec_cell(tab, :length, "M")))
  for key in ["shift+left", "shift+up"] { tab.press(key) }
  tab.paste("Buyer's measurements", "98\t109\n60\t62\n")
  pasted: List<Text> = ["98.0", "109.0", "60.0", "62.0"]
  expect buyers_figures(tab) == pasted
  expect tab.texts(css(spec_cell(tab, :chest, "S"))) == ["98.0"]
  expect tab.texts(css(spec_cell(tab, :length, "M"))) == ["62.0"]

  tab.click(css(spec_cell(tab, :chest, "S")))
  for key in ["shift+down", "delete"] { tab.press(key) }
  expect buyers_figures(tab) == ["109.0", "62.0"]
  tab.click("Undo")
  expect buyers_figures(tab) == pasted
  tab.click("Undo")
  expect buyers_figures(tab) == []
}
