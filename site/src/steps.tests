// Steps that several page tests share.
import json
import test_tabs { BrowserTab, css, open_blank_tab, open_tab }
import ./drawing/point { Point }
import ./drawing/strip { Frame }
import ./rules/design { Design }
import ./rules/sizes { Measure }

pub fn enter(tab: BrowserTab, field: Str, text: Str) {
  tab.type(field, text)
  tab.press("enter")
}

// Opens a classic raglan M in which a stitch is 5 mm wide and a row 4 mm high.
pub fn open_easy_design() -> BrowserTab {
  tab = open_tab("/")
  enter(tab, "Stitches in 10 cm", "20")
  enter(tab, "Rows in 10 cm", "25")
  tab.click("Size M")
  tab
}

pub fn open_design(design: Design) -> BrowserTab {
  open_tab("/?design=" + json.encode(design).percent_encode())
}

pub fn open_spec() -> BrowserTab {
  tab = open_tab("/")
  tab.click("Buyer's spec")
  tab
}

// The selector of a cell of the buyer's spec. `heading` is a size, or "Tolerance, ±".
pub fn spec_cell(tab: BrowserTab, measure: Measure, heading: Str) -> Text {
  column = tab.texts(css(".buyer-table th")).find(heading) else panic("no column is {heading}")
  ".buyer-table tbody tr:nth-child({Int(measure) + 1}) td:nth-child({column + 1})"
}

// Types over a cell of the buyer's spec, or empties it if there's nothing to type.
pub fn type_cell(tab: BrowserTab, measure: Measure, heading: Str, text: Str) {
  tab.click(css(spec_cell(tab, measure, heading)))
  if text.is_empty() { return tab.press("delete") }
  for key in text.chars { tab.press("{key}") }
  tab.press("enter")
}

// The cells of the buyer's spec that are filled, line by line.
pub fn buyers_figures(tab: BrowserTab) -> List<Text> { tab.texts(css(".figure:not(.own)")) }

pub fn verdicts(tab: BrowserTab) -> List<Text> { tab.texts(css(".sizes .verdict")) }

pub fn offers(tab: BrowserTab) -> List<Text> { tab.texts(css(".remedies button")) }

// The letter of the yarn that's painted at a place, in the first colorway, or "-" if there's none.
pub fn yarn_painted(tab: BrowserTab, canvas: Str, frame: Frame, place: Point) -> Text {
  scale = tab.bounding_box(css(canvas)).width / frame.width
  color =
    tab.color_at(css(canvas), (frame.width / 2.0 + place.x) * scale, (frame.top - place.y) * scale)
  if color.a < 128 { return "-" }
  if color.r < 100 { "A" } else if color.g > 130 { "B" } else { "C" }
}

// Puts the pointer on a stitch of the star's chart. Both numbers count from 1, as the chart's do.
pub fn point_at_stitch(tab: BrowserTab, line: Int, stitch: Int) {
  tab.point_at(css("#chart"), F64(stitch) - 0.5, 9.5 - F64(line))
}

// The yarns of the star's first line, in the first colorway.
pub fn first_chart_line(tab: BrowserTab) -> Text {
  fills =
    List.filled_by(12, x => tab.attribute(css("#chart .stitch[x='{x}'][y='8']"), "fill") else "")
  in_letters(fills)
}

// The yarns of every line of the chart, from the top down, in the first colorway.
pub fn chart_lines(tab: BrowserTab) -> List<Text> {
  List.filled_by(tab.count(css("#chart .stitch[x='0']")), y => {
    line = "#chart .stitch[y='{y}']"
    in_letters(
      List.filled_by(
        tab.count(css(line)),
        x => tab.attribute(css("{line}[x='{x}']"), "fill") else "",
      )
    )
  })
}

fn in_letters(fills: [Text]) -> Text {
  fills.join("").replace("#2b4568ff", "A").replace("#f4eddfff", "B").replace("#d9603bff", "C")
}

pub fn open_by_touch(width: Int) -> BrowserTab {
  tab = open_blank_tab()
  tab.add_touch_screen()
  tab.resize(width, 800)
  tab.visit("/")
  tab
}
