import test_tabs { BrowserTab, css, open_tab }
import ../steps { buyers_figures, open_spec, type_cell }

with test_tabs

test "a long name is whole, and clear of its ×, and a click on its end opens the design" {
  set_time_limit(120s)
  name = "Oversized, V-neck, Raglan, buyer's spec"
  tab = open_spec()
  for choice in ["Oversized", "V-neck"] { tab.click(choice) }
  type_cell(tab, :chest, "L", "130")
  tab.click("Clear the spec")
  tab.resize(each(320, 390, 1366), 768)
  box = tab.bounding_box(name)
  expect not tab.overflows_horizontally(name)
  expect not box.overlaps(tab.bounding_box("Discard {name}"))
  tab.point_at(name, box.width - 2.0, box.height / 2.0)
  tab.click(name)
  expect buyers_figures(tab) == ["130.0"] and tab.is_visible(name)
  tab.click("Discard {name}")
  expect not tab.is_visible(name)
}
