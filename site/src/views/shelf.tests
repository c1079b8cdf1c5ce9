import json { Json }
import random
import test_tabs { BrowserTab, css, open_blank_tab, open_tab }
import ../rules/library
import ../rules/motif { Motif }
import ../rules/pattern { Pattern }
import ../rules/samples { with_cell }
import ../rules/sizes { Cut, Fit, Neckline, SleeveStyle }
import ../steps { buyers_figures, chart_lines, chosen, link_to, open_design, open_spec, type_cell }

with test_tabs

// The set-aside designs, as the browser's storage holds them.
data Stored { designs: List<Design> = [] }
Stored is Json

test "a design that's set aside is listed once, and can be discarded and put back" {
  set_time_limit(120s)
  tab = open_design(Design { cut: Cut { neckline: :turtle } })
  expect tab.count(css(".kept")) == 0
  tab.visit(link_to(Design { cut: Cut { neckline: :scoop } }))
  for choice in ["Turtle", "Scoop", "Turtle"] { tab.click("Classic, {choice}, Raglan") }
  expect tab.texts(css(".kept")) == ["Classic, Turtle, Raglan", "Classic, Scoop, Raglan"]
  tab.click("Discard Classic, Scoop, Raglan")
  expect tab.texts(css(".kept")) == ["Classic, Turtle, Raglan"]
  tab.click("Put it back")
  tab.reload()
  expect tab.count(css(".kept")) == 2
}

fn shape(tab: BrowserTab) -> Text {
  "Classic, {chosen(tab, "Neckline")}, {chosen(tab, "Sleeve")}"
}

// Each run takes seconds in Chromium, so the steps are drawn from a few seeds.
test "every design that another has replaced can be brought back, whatever happens after" {
  set_time_limit(3m)
  var dice = random.new(each(0..4)), replaced = List<Text>()
  tab = open_tab("/")
  usual = shape(tab)
  for _ in 0..12 {
    before = shape(tab)
    cut = Cut { neckline: Neckline.all[dice.below(4)], sleeve: SleeveStyle.all[dice.below(3)] }
    step = dice.below(6)
    match step {
      0 | 1 => tab.visit(link_to(Design { cut }))
      2 => if not replaced.is_empty() { tab.click(replaced[dice.below(replaced.size)]) }
      3 => tab.click(cut.neckline.label)
      4 => tab.press("ctrl+z")
      else => tab.reload()
    }

    if step <= 2 and before != shape(tab) and before != usual { replaced.push(before) }
  }

  expect not replaced.is_empty()
  tab.reload()
  for wanted in replaced {
    tab.click(wanted)
    expect shape(tab) == wanted
  }
}

test "a spec that's cleared can be brought back after a reload" {
  set_time_limit(120s)
  tab = open_spec()
  expect tab.is_disabled("Clear the spec")
  type_cell(tab, :chest, "S", "76")
  type_cell(tab, :cuff, "XS", "19")
  type_cell(tab, :cuff, "Tolerance, ±", "1")
  tab.type("Smallest", "S")
  tab.click("Clear the spec")
  tab.reload()
  expect tab.texts(css(".sizes .chest"))[0] == "98.2 cm"
  expect tab.is_visible("The buyer's spec has 0 cells filled.")
  expect tab.texts(css(".kept")) == ["Classic, Crew, Raglan, buyer's spec"]
  for control in ["Classic, Crew, Raglan, buyer's spec", "Buyer's spec"] { tab.click(control) }
  expect buyers_figures(tab) == ["76.0", "1.0"] and tab.texts(css(".sizes .chest"))[0] == "76.4 cm"
}

test "a spec stays if there's no room to set it aside, and clearing it can be undone" {
  set_time_limit(120s)
  tab = open_spec()
  type_cell(tab, :chest, "S", "76")
  tab.set_storage_full(true)
  tab.click("Clear the spec")
  expect tab.is_visible("There's no room to set your design aside, so its spec was kept.")
  expect buyers_figures(tab) == ["76.0"] and tab.count(css(".kept")) == 0
  tab.set_storage_full(false)
  tab.click("Clear the spec")
  expect buyers_figures(tab) == []
  tab.click("Undo")
  expect buyers_figures(tab) == ["76.0"]
}

// Turns the first stitch of the first line to B.
fn paint_a_stitch(tab: BrowserTab) {
  tab.click("Edit the chart")
  tab.press_in(css("#chart"), "space")
}

test "a painted chart that a ready-made motif replaced can be brought back after a reload" {
  tab = open_tab("/")
  paint_a_stitch(tab)
  painted = chart_lines(tab)
  expect painted[8] == "BAAABAAABAAA"
  for choice in ["Heart", "Fir"] { tab.click(choice) }
  tab.reload()
  expect tab.count(css(".kept")) == 1

  // The painted stitch is half a repeat to each side of the middle, on the star's first line.
  expect tab.count(css(".kept rect[y='11']")) == 2 + 4
  expect tab.attribute(css(".kept rect[x='6'][y='11']"), "fill") == "#f4eddfff"
  tab.click("Classic, Crew, Raglan")
  tab.click("Edit the chart")
  expect chart_lines(tab) == painted
}

test "a painted chart stays for as long as there's no room to set it aside" {
  tab = open_tab("/")
  paint_a_stitch(tab)
  painted = chart_lines(tab)
  tab.set_storage_full(true)
  for choice in ["Heart", "Heart", "Fir"] {
    tab.click(choice)
    expect chart_lines(tab) == painted and tab.count(css(".kept")) == 0
  }

  expect tab.has_text(
    css("body"),
    "There's no room to set your design aside, so its chart was kept.",
  )
  tab.set_storage_full(false)
  tab.click("Heart")
  tab.reload()
  expect tab.attribute("Heart", "aria-pressed") == "true" and tab.count(css(".kept")) == 1
}

fn shown_chart(tab: BrowserTab) -> Motif {
  Motif {
    picture: chart_lines(tab).map(it => it.replace("A", ".").replace("B", "#").replace("C", "o")),
  }
}

test "every painted chart that's replaced is saved, whatever replaces it and however full the storage" {
  set_time_limit(3m)
  var dice = random.new(each(0..4)), replaced = List<Motif>()
  tab = open_tab("/")
  paint_a_stitch(tab)
  for _ in 0..20 {
    before = shown_chart(tab)
    step = dice.below(8)
    match step {
      0 | 1 | 2 => tab.click(library.motifs[dice.below(library.motifs.size)].name)
      3 => {
        tab.visit(link_to(Design { cut: Cut { neckline: :scoop } }))
        tab.click("Edit the chart")
      }
      4 => if tab.count(css(".kept")) > 0 { tab.click(css(".kept:last-child [aria-pressed]")) }
      5 => tab.set_storage_full(dice.below(2) == 0)
      else => for key in ["right", "space"] { tab.press_in(css("#chart"), key) }
    }

    is_painted = not library.motifs.any(it => it.value == before)
    if step <= 4 and is_painted and shown_chart(tab) != before { replaced.push(before) }
    kept = json.decode<Stored>(tab.stored(:local, "shelf") else "\{}").designs
    expect replaced.all(chart => kept.any(it => it.pattern.motif == chart))
  }

  expect not replaced.is_empty()
}

test "a design that's set aside shows the whole of its own chart, in its own yarns" {
  set_time_limit(120s)
  (width, height) = each((2, 1), (22, 15), (24, 24))
  linked = Design {
    pattern: Pattern {
      ..Design {}.pattern,
      motif: Motif { picture: List.filled(height, "o" + ".".repeat(width - 1)) },
    },
    colors: library.colorways[2].value,
  }

  tab = open_design(linked)
  for choice in ["Heart", "Fjord"] { tab.click(choice) }
  frame = (tab.attribute(css(".kept [aria-pressed] svg"), "viewBox") else "").words()
    .list()
    .filter_map(it => it.to_int())
  expect frame[0] <= -width / 2 and width / 2 < frame[0] + frame[2]
  lines_shown = List
    .filled_by(frame[3], y => frame[1] + y)
    .count(y => tab.count(css(".kept rect[x='{width / 2}'][y='{y}'][fill='#dfa83aff']")) == 1)
  expect lines_shown == height
}

test "a long name is whole, and clear of its ×, and a click on its end opens the design" {
  set_time_limit(120s)
  name = "Oversized, V-neck, Raglan, buyer's spec"
  tab = open_spec()
  for choice in ["Oversized", "V-neck"] { tab.click(choice) }
  type_cell(tab, :chest, "L", "130")
  tab.click("Clear the spec")
  tab.resize(each(320, 390, 1366), 768)
  box = tab.bounding_box(name)
  expect not tab.overflows_horizontally(name)
  expect not box.overlaps(tab.bounding_box("Discard {name}"))
  tab.point_at(name, box.width - 2.0, box.height / 2.0)
  tab.click(name)
  expect buyers_figures(tab) == ["130.0"] and tab.is_visible(name)
  tab.click("Discard {name}")
  expect not tab.is_visible(name)
}

// There's one for each name that a design can have.
fn every_name() -> List<Design> {
  var designs = List<Design>()
  for fit in Fit.all {
    for neckline in Neckline.all {
      for sleeve in SleeveStyle.all {
        design = Design { cut: Cut { fit, neckline, sleeve }, largest: :xs }
        designs += [design, with_cell(design, :chest, :size(:xs), "90")]
      }
    }
  }

  designs
}

test "every name is inside the button that opens its design, on any screen" {
  set_time_limit(3m)
  designs = every_name()
  tab = open_blank_tab()
  if each(false, true) { tab.add_touch_screen() }
  tab.store(:local, "shelf", json.encode(Stored { designs }))
  tab.visit("/")
  names = css(".kept [aria-pressed]")
  for width in [320, 390, 800, 960, 1366] {
    tab.resize(width, 768)
    expect not tab.overflows_horizontally(names)
    expect not tab.overflows_horizontally(css("aside"))
    (boxes, crosses) = (tab.bounding_boxes(names), tab.bounding_boxes(css(".kept .icon")))
    expect boxes.size == designs.size
    for at, box in boxes { expect box.x + box.width < crosses[at].x }

    // A finger at the very end of the longest name still opens it.
    longest = "Oversized, V-neck, Raglan, buyer's spec"
    box = tab.bounding_box(longest)
    tab.finger_down(longest, box.width - 2.0, box.height / 2.0)
    tab.finger_up()
    expect tab.attribute(longest, "aria-pressed") == "true" and tab.count(names) == designs.size
    tab.click("Undo")
  }
}

const no_room = "There's no room to set your design aside, so the other wasn't opened."

test "a design doesn't open while there's no room to set yours aside, and the page says so" {
  set_time_limit(120s)
  tab = open_spec()
  type_cell(tab, :chest, "L", "110")
  tab.click("Clear the spec")
  type_cell(tab, :chest, "L", "120")
  tab.set_storage_full(true)
  tab.click(css(".kept [aria-pressed]"))
  expect tab.is_visible(no_room)
  expect buyers_figures(tab) == ["120.0"] and tab.count(css(".kept")) == 1
  tab.set_storage_full(false)
  tab.click(css(".kept [aria-pressed]"))
  expect buyers_figures(tab) == ["110.0"]
  tab.click(css(".kept:last-child [aria-pressed]"))
  expect buyers_figures(tab) == ["120.0"] and tab.count(css(".kept")) == 2
}

test "a click on a name opens its design or says why not, and discards none, whatever is open" {
  set_time_limit(3m)
  (is_full, open_neckline) = (each(false, true), each(Neckline.all))
  listed = [Neckline.scoop, Neckline.turtle].map(neckline => Design { cut: Cut { neckline } })
  tab = open_blank_tab()
  tab.store(:local, "shelf", json.encode(Stored { designs: listed }))
  tab.visit("/")

  // That's the usual design, the one that's clicked, another that's listed, or one that isn't.
  tab.click(open_neckline.label)
  tab.set_storage_full(is_full)
  tab.click("Classic, Turtle, Raglan")
  is_open = tab.attribute("Turtle", "aria-pressed") == "true"
  expect is_open != tab.is_visible(no_room) and (is_open or is_full)
  tab.reload()
  expect tab.texts(css(".kept"))[..2] == ["Classic, Scoop, Raglan", "Classic, Turtle, Raglan"]
}
