import json
import test_tabs { css, open_blank_tab, open_tab, wait }
import ./rules/samples { Choices, extreme_gauges }
import ./rules/sizes { Cut }
import ./steps { chart_line, chosen, enter, link_with, open_design, point_at_stitch, unread_design }

with test_tabs

test "the design is still there after a reload" {
  tab = open_tab("/")
  tab.click("Turtle")
  tab.type("B · Contrast", "#123456")
  tab.press("tab")
  tab.reload()
  expect chosen(tab, "Neckline") == "Turtle"
  expect (tab.value("A · Main"), tab.value("B · Contrast")) == ("#2b4568", "#123456")
}

test "a design at the limits of what's accepted opens in every workspace, and after a reload" {
  set_time_limit(120s)
  extreme = Choices {
    gauge: extreme_gauges[each(0..4)],
    cut: Cut { fit: :close, neckline: :scoop, sleeve_length: :short, body_length: :cropped },
    tolerance: 0.1,
    placement: :all_over,
    spacing: 20,
    stripe: 12,
    width: 24,
    height: 24,
    seed: 1,
  }

  tab = open_design(extreme.design())
  tab.reload()
  wait(1s)
  expect chosen(tab, "Neckline") == "Scoop" and tab.count(css(".measurements td")) == 8 * 4
  tab.click("Row by row")
  wait(1s)
  expect tab.count(css(".account b")) == 4
  tab.click("All sizes")
  expect tab.count(css(".grading th")) == 1 + 7
}

test "a saved design that's out of range gives way to the usual one" {
  (stored, shown) = each(
    (`{"cut":{"neckline":"turtle"},"gauge":{"stitches":10,"rows":14}}`, "Turtle"),
    (`{"cut":{"neckline":"turtle"},"gauge":{"stitches":0,"rows":14}}`, "Crew"),
    (`{"cut":{"neckline":"turtle"},"smallest":"l","largest":"s"}`, "Crew"),
  )
  tab = open_blank_tab()
  tab.store(:local, "design", stored)
  tab.visit("/")
  expect chosen(tab, "Neckline") == shown and tab.count(css(".sizes button")) == 7
}

test "a saved design that can't be read is owned up to until the next change, and a first visit isn't" {
  set_time_limit(120s)
  tab = open_tab("/")
  expect not tab.is_visible(unread_design)
  tab.store(:local, "design", `{"cut":{"neckline":"turtle"},"gauge":{"stitches":99,"rows":30}}`)
  tab.reload()
  wait(1m)
  expect tab.is_visible(unread_design)
  expect chosen(tab, "Neckline") == "Crew" and tab.value("Stitches in 10 cm") == "22.0"
  tab.click("Scoop")
  expect not tab.is_visible(unread_design)
  tab.reload()
  expect not tab.is_visible(unread_design)
}

type Damage = intact | cut_short(at: u16) | overwritten(at: u16, digit: u8)

fn Damage.done_to(self, text: Str) -> Text {
  match self {
    :intact => text
    :cut_short(at) => text[..Int(at) % text.size]
    :overwritten(at, digit) => {
      place = Int(at) % text.size
      "{text[..place]}{digit % 10}{text[place + 1..]}"
    }
  }
}

test "the page says just when a saved design, or those set aside, can't be read" (
  to_design: Damage,
  to_shelf: Damage,
) {
  set_time_limit(3m)
  own = Design { cut: Cut { neckline: :turtle }, largest: :xs }
  design_text = to_design.done_to(json.encode(own))
  shelf_text = to_shelf.done_to(json.encode(Shelf { designs: [own] }))
  tab = open_blank_tab()
  tab.store(:local, "design", design_text)
  tab.store(:local, "shelf", shelf_text)
  tab.visit("/")
  expect tab.is_visible(unread_design) == (json.try_decode<Design>(design_text) is none)
  expect tab.is_visible("The designs that you set aside couldn't be read.")
    == (json.try_decode<Shelf>(shelf_text) is none)
}

test "the usual design is never called your own, and no other is called the usual one" {
  tab = open_blank_tab()
  tab.store(:local, "design", "broken")
  tab.visit(link_with("broken"))
  expect tab.is_visible(unread_design) and tab.is_visible("That link's design couldn't be read.")
  tab.set_storage_full(true)
  tab.click("Scoop")
  expect chosen(tab, "Neckline") == "Scoop" and not tab.is_visible(unread_design)
}

test "a choice that's made twice is undone once, by a button or the keys" {
  tab = open_tab("/")
  for choice in ["Scoop", "Turtle", "Turtle", "Undo"] { tab.click(choice) }
  expect chosen(tab, "Neckline") == "Scoop"
  tab.press("ctrl+z")
  expect chosen(tab, "Neckline") == "Crew" and tab.is_disabled("Undo")
  tab.press("ctrl+shift+z")
  tab.click("Redo")
  expect chosen(tab, "Neckline") == "Turtle" and tab.is_disabled("Redo")
}

test "each stroke on the chart is one step to undo" {
  set_time_limit(120s)
  tab = open_tab("/")
  tab.click("Edit the chart")
  for stitch in [1, 3] {
    point_at_stitch(tab, 1, stitch)
    tab.pointer_down()
    point_at_stitch(tab, 1, stitch + 1)
    tab.pointer_up()
  }

  tab.click("Undo")
  expect chart_line(tab, 1) == "BBAABAAABAAB"
  tab.click("Undo")
  expect tab.is_disabled("Undo")
}

test "two tabs share the design, and neither can undo the other's work" {
  first = open_tab("/")
  second = open_tab("/")
  first.click("Scoop")
  second.click("Drop")
  expect chosen(second, "Neckline") == "Scoop"
  expect first.attribute("Drop", "aria-pressed") == "true"
  expect first.is_disabled("Undo") and not second.is_disabled("Undo")
}

test "each slider sets its own count, and each move of one is a step to undo" {
  tab = open_tab("/")
  for (slider, rows) in [("Stripe", "5"), ("Stripe", "0"), ("Spacing", "7"), ("Spacing", "1")] {
    enter(tab, slider, rows)
  }

  expect tab.texts(css(".slider .muted")) == ["none", "1 row"]
  for _ in 0..3 { tab.click("Undo") }
  expect tab.texts(css(".slider .muted")) == ["5 rows", "2 rows"]
}
