import test_tabs { BrowserTab, css, wait }
import ../drawing/point { Point }
import ../drawing/strip { Frame }
import ../steps { open_at_easy_gauge, yarn_painted }

with test_tabs

fn open_rows() -> BrowserTab {
  tab = open_at_easy_gauge()
  tab.click("Row by row")
  tab
}

fn current_cells(tab: BrowserTab) -> List<Text> { tab.texts(css("tr:has([aria-current]) td")) }

test "each panel shows its own stitch account" {
  set_time_limit(120s)
  tab = open_rows()
  expect tab.texts(css(".account b")) == ["105", "0", "101", "4"]
  tab.click("Sleeve ×2")
  expect tab.texts(css(".account b")) == ["43", "30", "62", "11"]
  expect current_cells(tab) == ["Start", "Cast on 43 in A", "", "", "", "L21–R21", "43"]
  tab.click("Size XS")
  expect tab.texts(css(".account b")) == ["39", "24", "52", "11"]
}

test "with only the shaping shown, the underarm comes straight after the cast-on" {
  set_time_limit(120s)
  tab = open_rows()
  tab.click("Only rows with shaping")
  expect tab.texts(css("#rows td:first-child")).filter(it => not it.is_empty())[..3]
    == ["Start", "92", "94"]
  tab.click("Follow row 92")
  expect current_cells(tab) == ["92", "Plain in A", "Bind off 5", "", "Bind off 5", "L47–R47", "95"]
  expect tab.is_visible("Row 92 of 149")
  expect tab.attribute(css("figure line"), "y1") == "-368"
}

test "the slider brings its row into view, and a shorter panel doesn't lose it" {
  set_time_limit(120s)
  tab = open_rows()
  tab.type("Row to follow", "149")
  wait(1s)
  expect current_cells(tab)[5..] == ["L18–L17, R17–R18", "4"]
  tab.click("Cropped")
  expect tab.is_visible("Row 119 of 119")
  tab.click("Neckband")
  expect tab.is_visible("Cast-on, with 6 rows to go")
}

test "the picture is of the chosen panel, with a dot for each shaping" {
  set_time_limit(120s)
  tab = open_rows()
  tab.click("Drop")
  tab.click("Sleeve ×2")
  wait(1s)
  expect tab.count(css("figure circle")) == 36

  // The sleeve is 390 mm by 432, and its cuff is 210 across.
  frame = Frame { top: 491.0, width: 440.0, height: 550.0 }
  places = [Point(100.0, 10.0), Point(115.0, 10.0), Point(185.0, 383.0), Point(205.0, 383.0)]
  expect places.map(place => yarn_painted(tab, "#panel", frame, place)) == ["A", "-", "C", "-"]
}

test "following a row that's hidden brings the next shaping into view" {
  set_time_limit(120s)
  tab = open_rows()
  tab.click("Only rows with shaping")
  tab.type("Row to follow", "149")
  wait(1s)
  tab.type("Row to follow", "91")
  wait(1s)
  expect tab.bounding_box("Follow row 92").y > tab.bounding_box(css("#rows")).y
}

test "no column is cut off on a laptop's screen" {
  set_time_limit(120s)
  tab = open_rows()
  tab.resize(1280, 720)
  expect not tab.overflows_horizontally(css("#rows"))
}
