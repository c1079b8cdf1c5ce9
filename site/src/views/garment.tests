import test_tabs { BrowserTab, css, open_tab, wait }
import ../drawing/point { Point }
import ../drawing/strip { Frame }
import ../rules/design { Design }
import ../rules/samples { easy_gauge }
import ../rules/sweater { Sweater }
import ../steps { enter, open_at_easy_gauge, yarn_painted }

with test_tabs

// The yarns that are painted on needles -6 to 6.
fn middle_of_row(tab: BrowserTab, level: Int) -> Text {
  design = Design { gauge: easy_gauge }
  frame = flat_lay.scene(design, Sweater(design, :m), false).frame
  places = List.filled_by(13, at => Point(F64(at - 6) * 5.0 + 1.0, F64(level) * 4.0 + 1.0))
  places.map(place => yarn_painted(tab, "#sweater", frame, place)).join("")
}

test "the star is painted in the center, stitch for stitch, above its stripe" {
  set_time_limit(120s)
  tab = open_at_easy_gauge()
  wait(1s)
  expect middle_of_row(tab, -5) == "CAAABCCCBAAAC"
  expect middle_of_row(tab, -9) == "AAAABAAABAAAA"
  expect middle_of_row(tab, -11) == "AAAAAAAAAAAAA"
  expect middle_of_row(tab, -12) == "CCCCCCCCCCCCC"
}

test "a change in the middle of a redraw leaves nothing of the earlier picture" {
  set_time_limit(120s)
  tab = open_at_easy_gauge()
  tab.click("All over")
  wait(250ms)
  tab.click("Chest band")
  wait(1s)
  expect middle_of_row(tab, -20) == "AAAAAAAAAAAAA"
  expect middle_of_row(tab, -5) == "CAAABCCCBAAAC"
  expect middle_of_row(tab, 10) == "AAAAAAAAAAAAA"
}

test "the back has a stripe where the front has its neckband" {
  set_time_limit(120s)
  tab = open_at_easy_gauge()
  wait(1s)
  expect middle_of_row(tab, 47) == "AAAAAAAAAAAAA"
  tab.click("Back")
  wait(1s)
  expect middle_of_row(tab, 47) == "CCCCCCCCCCCCC"
  expect tab.attribute(css("#sweater"), "aria-label") == "Back of size M: Crew, Raglan"
}

// The yarns of the star's middle line, from six stitches before the side seam to six after it.
fn across_the_seam(tab: BrowserTab) -> Text {
  frame = Frame { top: 47.5, width: 190.0, height: 95.0 }
  places = List.filled_by(13, at => Point(F64(at - 6) * 5.0 + 1.0, 1.0))
  places.map(place => yarn_painted(tab, "#seam", frame, place)).join("")
}

test "the close-up shows a broken star on a flagged size, and a whole one on a size that fits" {
  set_time_limit(120s)
  tab = open_at_easy_gauge()
  wait(1s)
  expect across_the_seam(tab) == "BCCCBAAABCCCB"
  tab.click("Size S")
  wait(1s)
  expect across_the_seam(tab) == "CAAABCCCBAAAC"
}

test "a lopsided motif is painted the same way round as its chart" {
  set_time_limit(120s)
  tab = open_at_easy_gauge()
  for control in ["Edit the chart", "Mirror", "Paint with C"] { tab.click(control) }
  for key in ["right", "space"] { tab.press_in(css("#chart"), key) }
  wait(1s)
  expect middle_of_row(tab, -9) == "ACAABAAABAAAA"
}

test "each rib that's chosen has its depth, for the size on show" {
  set_time_limit(120s)
  tab = open_tab("/")
  expect tab.count(css(".ribs")) == 0
  enter(tab, "Hem rib, cm", "8")
  expect tab.texts(css(".ribs p")) == ["Hem rib: 8.0 cm (24 rows)"]
  expect tab.texts(css(".measurements td"))[4..8] == ["Body length", "64.0", "64.0", "0.0"]

  enter(tab, "Hem rib, cm", "")
  enter(tab, "Cuff rib, cm", "5")
  tab.click("Short")
  expect tab.texts(css(".ribs p")) == ["Cuff rib: 5.0 cm (15 rows)"]
  tab.click("Size XS")
  expect tab.texts(css(".ribs p")) == [
    "Cuff rib: 4.7 cm (14 rows)",
    "This size has no room for a cuff rib of 5.0 cm, so it stops about 4 cm below the underarm.",
  ]
}

test "a deeper hem is painted over the stripe that it would cut" {
  set_time_limit(120s)
  tab = open_at_easy_gauge()
  tab.click("All over")
  wait(1s)

  // This is row 20 of the 91 below the underarm.
  expect middle_of_row(tab, -72) == "CCCCCCCCCCCCC"
  enter(tab, "Hem rib, cm", "8")
  wait(1s)
  expect middle_of_row(tab, -72) == "AAAAAAAAAAAAA"
}
