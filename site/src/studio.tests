import json
import random
import test_tabs { BrowserTab, css, open_blank_tab, open_tab, wait }
import ./rules/library
import ./rules/motif { Motif }
import ./rules/pattern { Pattern }
import ./rules/samples { Choices, extreme_gauges }
import ./rules/sizes { Cut, Neckline, SleeveStyle }
import ./steps {
  chart_line, chart_lines, copy_link, enter, link_to, link_with, open_design, point_at_stitch,
}

with test_tabs

fn neckline(tab: BrowserTab) -> Text {
  tab.texts(css("[aria-label=Neckline] [aria-pressed=true]")).join(" ")
}

test "the design is still there after a reload" {
  tab = open_tab("/")
  tab.click("Turtle")
  tab.type("B · Contrast", "#123456")
  tab.press("tab")
  tab.reload()
  expect neckline(tab) == "Turtle"
  expect (tab.value("A · Main"), tab.value("B · Contrast")) == ("#2b4568", "#123456")
}

test "a design at the limits of what's accepted opens in every workspace, and after a reload" {
  set_time_limit(120s)
  extreme = Choices {
    gauge: extreme_gauges[each(0..4)],
    cut: Cut { fit: :close, neckline: :scoop, sleeve_length: :short, body_length: :cropped },
    tolerance: 0.1,
    placement: :all_over,
    spacing: 20,
    stripe: 12,
    width: 24,
    height: 24,
    seed: 1,
  }

  tab = open_design(extreme.design())
  tab.reload()
  wait(1s)
  expect neckline(tab) == "Scoop" and tab.count(css(".measurements td")) == 8 * 4
  tab.click("Row by row")
  wait(1s)
  expect tab.count(css(".account b")) == 4
  tab.click("All sizes")
  expect tab.count(css(".grading th")) == 1 + 7
}

test "a saved design that's out of range gives way to the usual one" {
  (stored, shown) = each(
    (`{"cut":{"neckline":"turtle"},"gauge":{"stitches":10,"rows":14}}`, "Turtle"),
    (`{"cut":{"neckline":"turtle"},"gauge":{"stitches":0,"rows":14}}`, "Crew"),
    (`{"cut":{"neckline":"turtle"},"smallest":"l","largest":"s"}`, "Crew"),
  )
  tab = open_blank_tab()
  tab.store(:local, "design", stored)
  tab.visit("/")
  expect neckline(tab) == shown and tab.count(css(".sizes button")) == 7
}

const unread_design = "Your saved design couldn't be read, so this is the usual one."

test "a saved design that can't be read is owned up to until the next change, and a first visit isn't" {
  set_time_limit(120s)
  tab = open_tab("/")
  expect not tab.is_visible(unread_design)
  tab.store(:local, "design", `{"cut":{"neckline":"turtle"},"gauge":{"stitches":99,"rows":30}}`)
  tab.reload()
  wait(1m)
  expect tab.is_visible(unread_design)
  expect neckline(tab) == "Crew" and tab.value("Stitches in 10 cm") == "22.0"
  tab.click("Scoop")
  expect not tab.is_visible(unread_design)
  tab.reload()
  expect not tab.is_visible(unread_design)
}

type Damage = intact | cut_short(at: u16) | overwritten(at: u16, digit: u8)

fn Damage.done_to(self, text: Str) -> Text {
  match self {
    :intact => text
    :cut_short(at) => text[..Int(at) % text.size]
    :overwritten(at, digit) => {
      place = Int(at) % text.size
      "{text[..place]}{digit % 10}{text[place + 1..]}"
    }
  }
}

test "the page says just when a saved design, or those set aside, can't be read" (
  to_design: Damage,
  to_shelf: Damage,
) {
  set_time_limit(3m)
  own = Design { cut: Cut { neckline: :turtle }, largest: :xs }
  design_text = to_design.done_to(json.encode(own))
  shelf_text = to_shelf.done_to(json.encode(Shelf { designs: [own] }))
  tab = open_blank_tab()
  tab.store(:local, "design", design_text)
  tab.store(:local, "shelf", shelf_text)
  tab.visit("/")
  expect tab.is_visible(unread_design) == (json.try_decode<Design>(design_text) is none)
  expect tab.is_visible("The designs that you set aside couldn't be read.")
    == (json.try_decode<Shelf>(shelf_text) is none)
}

test "the usual design is never called your own, and no other is called the usual one" {
  tab = open_blank_tab()
  tab.store(:local, "design", "broken")
  tab.visit(link_with("broken"))
  expect tab.is_visible(unread_design) and tab.is_visible("That link's design couldn't be read.")
  tab.set_storage_full(true)
  tab.click("Scoop")
  expect neckline(tab) == "Scoop" and not tab.is_visible(unread_design)
}

test "a link that's opened over an unreadable design says so" {
  tab = open_blank_tab()
  tab.store(:local, "design", "broken")
  tab.visit(link_to(Design { cut: Cut { neckline: :scoop } }))
  expect tab.is_visible("Opened the linked design. Your saved one couldn't be read.")
  expect neckline(tab) == "Scoop" and not tab.is_visible(unread_design)
}

test "a choice that's made twice is undone once, by a button or the keys" {
  tab = open_tab("/")
  for choice in ["Scoop", "Turtle", "Turtle", "Undo"] { tab.click(choice) }
  expect neckline(tab) == "Scoop"
  tab.press("ctrl+z")
  expect neckline(tab) == "Crew" and tab.is_disabled("Undo")
  tab.press("ctrl+shift+z")
  tab.click("Redo")
  expect neckline(tab) == "Turtle" and tab.is_disabled("Redo")
}

test "each stroke on the chart is one step to undo" {
  set_time_limit(120s)
  tab = open_tab("/")
  tab.click("Edit the chart")
  for stitch in [1, 3] {
    point_at_stitch(tab, 1, stitch)
    tab.pointer_down()
    point_at_stitch(tab, 1, stitch + 1)
    tab.pointer_up()
  }

  tab.click("Undo")
  expect chart_line(tab, 1) == "BBAABAAABAAB"
  tab.click("Undo")
  expect tab.is_disabled("Undo")
}

test "two tabs share the design, and neither can undo the other's work" {
  first = open_tab("/")
  second = open_tab("/")
  first.click("Scoop")
  second.click("Drop")
  expect neckline(second) == "Scoop"
  expect first.attribute("Drop", "aria-pressed") == "true"
  expect first.is_disabled("Undo") and not second.is_disabled("Undo")
}

test "a link opens the design in another browser, without losing the one that was there" {
  sender = open_tab("/")
  for control in ["V-neck", "Fir", "Moss"] { sender.click(control) }
  link = copy_link(sender)
  receiver = open_tab("/", browser: "colleague")
  receiver.click("Turtle")
  receiver.visit(link)
  expect ["V-neck", "Fir", "Moss"].all(it => receiver.attribute(it, "aria-pressed") == "true")
  receiver.click("Undo")
  receiver.reload()
  expect neckline(receiver) == "Turtle"
}

test "a design that a link replaced can be brought back once the link's tab is closed" {
  own = open_tab("/")
  for choice in ["Turtle", "Fir"] { own.click(choice) }
  open_design(Design { cut: Cut { neckline: :scoop } }).close()
  own.reload()
  expect neckline(own) == "Scoop"
  own.click("Classic, Turtle, Raglan")
  expect neckline(own) == "Turtle" and own.attribute("Fir", "aria-pressed") == "true"
}

fn shape(tab: BrowserTab) -> Text {
  sleeve = tab.texts(css("[aria-label=Sleeve] [aria-pressed=true]")).join(" ")
  "Classic, {neckline(tab)}, {sleeve}"
}

// Each run takes seconds in Chromium, so the steps are drawn from a few seeds.
test "every design that another has replaced can be brought back, whatever happens after" {
  set_time_limit(3m)
  var dice = random.new(each(0..4)), replaced = List<Text>()
  tab = open_tab("/")
  usual = shape(tab)
  for _ in 0..12 {
    before = shape(tab)
    cut = Cut { neckline: Neckline.all[dice.below(4)], sleeve: SleeveStyle.all[dice.below(3)] }
    step = dice.below(6)
    match step {
      0 | 1 => tab.visit(link_to(Design { cut }))
      2 => if not replaced.is_empty() { tab.click(replaced[dice.below(replaced.size)]) }
      3 => tab.click(cut.neckline.label)
      4 => tab.press("ctrl+z")
      else => tab.reload()
    }

    if step <= 2 and before != shape(tab) and before != usual { replaced.push(before) }
  }

  expect not replaced.is_empty()
  tab.reload()
  for wanted in replaced {
    tab.click(wanted)
    expect shape(tab) == wanted
  }
}

test "a design that's set aside is listed once, and can be discarded and put back" {
  set_time_limit(120s)
  tab = open_design(Design { cut: Cut { neckline: :turtle } })
  expect tab.count(css(".kept")) == 0
  tab.visit(link_to(Design { cut: Cut { neckline: :scoop } }))
  for choice in ["Turtle", "Scoop", "Turtle"] { tab.click("Classic, {choice}, Raglan") }
  expect tab.texts(css(".kept")) == ["Classic, Turtle, Raglan", "Classic, Scoop, Raglan"]
  tab.click("Discard Classic, Scoop, Raglan")
  expect tab.texts(css(".kept")) == ["Classic, Turtle, Raglan"]
  tab.click("Put it back")
  tab.reload()
  expect tab.count(css(".kept")) == 2
}

test "a link isn't opened if there's no room to set the design aside" {
  tab = open_tab("/")
  tab.click("Turtle")
  tab.set_storage_full(true)
  tab.visit(link_to(Design { cut: Cut { neckline: :scoop } }))
  expect tab.is_visible("There's no room to set your design aside, so the link wasn't opened.")
  expect neckline(tab) == "Turtle"
}

test "a link that's cut short or out of range is refused" {
  text = each(`{"cut":`, `{"tolerance":-1}`, `{"smallest":"l","largest":"s"}`)
  tab = open_tab(link_with(text))
  expect tab.is_visible("That link's design couldn't be read, so this is your own.")
  expect tab.count(css(".sizes button")) == 7
}

test "each slider sets its own count, and each move of one is a step to undo" {
  tab = open_tab("/")
  for (slider, rows) in [("Stripe", "5"), ("Stripe", "0"), ("Spacing", "7"), ("Spacing", "1")] {
    enter(tab, slider, rows)
  }

  expect tab.texts(css(".slider .muted")) == ["none", "1 row"]
  for _ in 0..3 { tab.click("Undo") }
  expect tab.texts(css(".slider .muted")) == ["5 rows", "2 rows"]
}

// Turns the first stitch of the first line to B.
fn paint_a_stitch(tab: BrowserTab) {
  tab.click("Edit the chart")
  tab.press_in(css("#chart"), "space")
}

test "a painted chart that a ready-made motif replaced can be brought back after a reload" {
  tab = open_tab("/")
  paint_a_stitch(tab)
  painted = chart_lines(tab)
  expect painted[8] == "BAAABAAABAAA"
  for choice in ["Heart", "Fir"] { tab.click(choice) }
  tab.reload()
  expect tab.count(css(".kept")) == 1

  // The painted stitch is half a repeat to each side of the middle, on the star's first line.
  expect tab.count(css(".kept rect[y='11']")) == 2 + 4
  expect tab.attribute(css(".kept rect[x='6'][y='11']"), "fill") == "#f4eddfff"
  tab.click("Classic, Crew, Raglan")
  tab.click("Edit the chart")
  expect chart_lines(tab) == painted
}

test "a painted chart stays for as long as there's no room to set it aside" {
  tab = open_tab("/")
  paint_a_stitch(tab)
  painted = chart_lines(tab)
  tab.set_storage_full(true)
  for choice in ["Heart", "Heart", "Fir"] {
    tab.click(choice)
    expect chart_lines(tab) == painted and tab.count(css(".kept")) == 0
  }

  expect tab.has_text(
    css("body"),
    "There's no room to set your design aside, so its chart was kept.",
  )
  tab.set_storage_full(false)
  tab.click("Heart")
  tab.reload()
  expect tab.attribute("Heart", "aria-pressed") == "true" and tab.count(css(".kept")) == 1
}

fn shown_chart(tab: BrowserTab) -> Motif {
  Motif {
    picture: chart_lines(tab).map(it => it.replace("A", ".").replace("B", "#").replace("C", "o")),
  }
}

test "every painted chart that's replaced is saved, whatever replaces it and however full the storage" {
  set_time_limit(3m)
  var dice = random.new(each(0..4)), replaced = List<Motif>()
  tab = open_tab("/")
  paint_a_stitch(tab)
  for _ in 0..20 {
    before = shown_chart(tab)
    step = dice.below(8)
    match step {
      0 | 1 | 2 => tab.click(library.motifs[dice.below(library.motifs.size)].name)
      3 => {
        tab.visit(link_to(Design { cut: Cut { neckline: :scoop } }))
        tab.click("Edit the chart")
      }
      4 => if tab.count(css(".kept")) > 0 { tab.click(css(".kept:last-child [aria-pressed]")) }
      5 => tab.set_storage_full(dice.below(2) == 0)
      else => for key in ["right", "space"] { tab.press_in(css("#chart"), key) }
    }

    is_painted = not library.motifs.any(it => it.value == before)
    if step <= 4 and is_painted and shown_chart(tab) != before { replaced.push(before) }
    kept = json.decode<Shelf>(tab.stored(:local, "shelf") else "\{}").designs
    expect replaced.all(chart => kept.any(it => it.pattern.motif == chart))
  }

  expect not replaced.is_empty()
}

test "a design that's set aside shows the whole of its own chart, in its own yarns" {
  set_time_limit(120s)
  (width, height) = each((2, 1), (22, 15), (24, 24))
  linked = Design {
    pattern: Pattern {
      ..Design {}.pattern,
      motif: Motif { picture: List.filled(height, "o" + ".".repeat(width - 1)) },
    },
    colors: library.colorways[2].value,
  }

  tab = open_design(linked)
  for choice in ["Heart", "Fjord"] { tab.click(choice) }
  frame = (tab.attribute(css(".kept [aria-pressed] svg"), "viewBox") else "").words()
    .list()
    .filter_map(it => it.to_int())
  expect frame[0] <= -width / 2 and width / 2 < frame[0] + frame[2]
  lines_shown = List
    .filled_by(frame[3], y => frame[1] + y)
    .count(y => tab.count(css(".kept rect[x='{width / 2}'][y='{y}'][fill='#dfa83aff']")) == 1)
  expect lines_shown == height
}

test "a link sets aside neither the usual design nor the one that it carries, and says when it has set one aside" {
  set_time_limit(120s)
  tab = open_tab("/")
  for _ in 0..2 {
    tab.visit(link_to(Design { cut: Cut { neckline: :scoop } }))
    expect tab.is_visible("Opened the linked design.") and tab.count(css(".kept")) == 0
  }

  tab.visit(link_to(Design { cut: Cut { neckline: :turtle } }))
  expect tab.is_visible("Opened the linked design. Earlier ones are under “Set aside”.")
  expect tab.texts(css(".kept")) == ["Classic, Scoop, Raglan"]
}
