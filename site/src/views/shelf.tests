import json
import test_tabs { BrowserTab, css, open_blank_tab }
import ../rules/samples { with_cell }
import ../rules/sizes { Cut, Fit, Neckline, SleeveStyle }
import ../steps { buyers_figures, open_spec, type_cell }

with test_tabs

test "a long name is whole, and clear of its ×, and a click on its end opens the design" {
  set_time_limit(120s)
  name = "Oversized, V-neck, Raglan, buyer's spec"
  tab = open_spec()
  for choice in ["Oversized", "V-neck"] { tab.click(choice) }
  type_cell(tab, :chest, "L", "130")
  tab.click("Clear the spec")
  tab.resize(each(320, 390, 1366), 768)
  box = tab.bounding_box(name)
  expect not tab.overflows_horizontally(name)
  expect not box.overlaps(tab.bounding_box("Discard {name}"))
  tab.point_at(name, box.width - 2.0, box.height / 2.0)
  tab.click(name)
  expect buyers_figures(tab) == ["130.0"] and tab.is_visible(name)
  tab.click("Discard {name}")
  expect not tab.is_visible(name)
}

// There's one for each name that a design can have.
fn every_name() -> List<Design> {
  var designs = List<Design>()
  for fit in Fit.all {
    for neckline in Neckline.all {
      for sleeve in SleeveStyle.all {
        design = Design { cut: Cut { fit, neckline, sleeve }, largest: :xs }
        designs += [design, with_cell(design, :chest, :size(:xs), "90")]
      }
    }
  }

  designs
}

test "every name is inside the button that opens its design, on any screen" {
  set_time_limit(3m)
  designs = every_name()
  tab = open_blank_tab()
  if each(false, true) { tab.add_touch_screen() }
  tab.store(:local, "shelf", `{"designs":` + json.encode(designs) + "}")
  tab.visit("/")
  names = css(".kept [aria-pressed]")
  for width in [320, 390, 800, 960, 1366] {
    tab.resize(width, 768)
    expect not tab.overflows_horizontally(names)
    expect not tab.overflows_horizontally(css("aside"))
    (boxes, crosses) = (tab.bounding_boxes(names), tab.bounding_boxes(css(".kept .icon")))
    expect boxes.size == designs.size
    for at, box in boxes { expect box.x + box.width < crosses[at].x }

    // A finger at the very end of the longest name still opens it.
    longest = "Oversized, V-neck, Raglan, buyer's spec"
    box = tab.bounding_box(longest)
    tab.finger_down(longest, box.width - 2.0, box.height / 2.0)
    tab.finger_up()
    expect tab.attribute(longest, "aria-pressed") == "true" and tab.count(names) == designs.size
    tab.click("Undo")
  }
}

const no_room = "There's no room to set your design aside, so the other wasn't opened."

test "a design doesn't open while there's no room to set yours aside, and the page says so" {
  set_time_limit(120s)
  tab = open_spec()
  type_cell(tab, :chest, "L", "110")
  tab.click("Clear the spec")
  type_cell(tab, :chest, "L", "120")
  tab.set_storage_full(true)
  tab.click(css(".kept [aria-pressed]"))
  expect tab.is_visible(no_room)
  expect buyers_figures(tab) == ["120.0"] and tab.count(css(".kept")) == 1
  tab.set_storage_full(false)
  tab.click(css(".kept [aria-pressed]"))
  expect buyers_figures(tab) == ["110.0"]
  tab.click(css(".kept:last-child [aria-pressed]"))
  expect buyers_figures(tab) == ["120.0"] and tab.count(css(".kept")) == 2
}

test "a click on a name opens its design or says why not, and discards none, whatever is open" {
  set_time_limit(3m)
  (is_full, open_neckline) = (each(false, true), each(Neckline.all))
  listed = [Neckline.scoop, Neckline.turtle].map(neckline => Design { cut: Cut { neckline } })
  tab = open_blank_tab()
  tab.store(:local, "shelf", `{"designs":` + json.encode(listed) + "}")
  tab.visit("/")

  // That's the usual design, the one that's clicked, another that's listed, or one that isn't.
  tab.click(open_neckline.label)
  tab.set_storage_full(is_full)
  tab.click("Classic, Turtle, Raglan")
  is_open = tab.attribute("Turtle", "aria-pressed") == "true"
  expect is_open != tab.is_visible(no_room) and (is_open or is_full)
  tab.reload()
  expect tab.texts(css(".kept"))[..2] == ["Classic, Scoop, Raglan", "Classic, Turtle, Raglan"]
}
