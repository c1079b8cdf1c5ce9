// Steps that several page tests share.
import json
import test_tabs { BrowserTab, css, open_blank_tab, open_tab }
import ./drawing/point { Point }
import ./drawing/strip { Frame }
import ./rules/design { Design }
import ./rules/samples { easy_gauge }
import ./rules/sizes { Measure }

pub const unread_design = "Your saved design couldn't be read, so this is the usual one."

pub fn enter(tab: BrowserTab, field: Str, text: Str) {
  tab.type(field, text)
  tab.press("enter")
}

// Opens the usual design at the easy gauge, with M on show.
pub fn open_at_easy_gauge() -> BrowserTab {
  tab = open_tab("/")
  enter(tab, "Stitches in 10 cm", "{easy_gauge.stitches}")
  enter(tab, "Rows in 10 cm", "{easy_gauge.rows}")
  tab.click("Size M")
  tab
}

// The address of a link that carries any text in a design's place.
pub fn link_with(text: Str) -> Text { "/?design=" + text.percent_encode() }

pub fn link_to(design: Design) -> Text { link_with(json.encode(design)) }

pub fn open_design(design: Design) -> BrowserTab { open_tab(link_to(design)) }

// Presses "Copy link", and returns the address for another tab to open.
pub fn copy_link(tab: BrowserTab) -> Text {
  tab.click("Copy link")
  (_, query) = (tab.copied() else "").cut('?')
  "/?" + (query else "")
}

pub fn knitting_sheet_from(tab: BrowserTab, by_touch: Bool = false) -> Text {
  download(tab, "Knitting sheet (text)", by_touch: by_touch)
}

// Its quotes are left out.
pub fn spreadsheet_from(tab: BrowserTab) -> Text {
  download(tab, "Every row (CSV)").replace("\"", "")
}

fn download(tab: BrowserTab, choice: Str, by_touch: Bool = false) -> Text {
  before = tab.downloads().size
  for control in ["Download", choice] {
    if by_touch { tab.tap(control) } else { tab.click(control) }
  }

  tab.downloads()[before].body.utf8_lossy()
}

pub fn saved_design(tab: BrowserTab) -> Design {
  json.decode<Design>(tab.stored(:local, "design") else "\{}")
}

pub fn open_spec() -> BrowserTab {
  tab = open_tab("/")
  tab.click("Buyer's spec")
  tab
}

// The selector of a cell of the buyer's spec. `heading` is a size, or "Tolerance, ±".
pub fn spec_cell(tab: BrowserTab, measure: Measure, heading: Str) -> Text {
  column = tab.texts(css(".buyer-table th")).find(heading) else panic("no column is {heading}")
  ".buyer-table tbody tr:nth-child({Int(measure) + 1}) td:nth-child({column + 1})"
}

// Types over a cell of the buyer's spec, or empties it if there's nothing to type.
pub fn type_cell(tab: BrowserTab, measure: Measure, heading: Str, text: Str) {
  tab.click(css(spec_cell(tab, measure, heading)))
  if text.is_empty() { return tab.press("delete") }
  for key in text.chars { tab.press("{key}") }
  tab.press("enter")
}

// The cells of the buyer's spec that are filled, line by line.
pub fn buyers_figures(tab: BrowserTab) -> List<Text> { tab.texts(css(".figure:not(.own)")) }

// Each line of a table that has this many columns, with bars between its cells.
pub fn table_lines(tab: BrowserTab, table: Str, columns: Int) -> List<Text> {
  tab.texts(css("{table} td")).chunks(columns).map(cells => cells.join(" | "))
}

// The button that's pressed in one of the side bar's rows of choices.
pub fn chosen(tab: BrowserTab, legend: Str) -> Text {
  tab.texts(css("[aria-label={legend}] [aria-pressed=true]")).join(" ")
}

pub fn verdicts(tab: BrowserTab) -> List<Text> { tab.texts(css(".sizes .verdict")) }

pub fn offers(tab: BrowserTab) -> List<Text> { tab.texts(css(".remedies button")) }

// The letter of the yarn that's painted at a place, in the first colorway, or "-" if there's none.
pub fn yarn_painted(tab: BrowserTab, canvas: Str, frame: Frame, place: Point) -> Text {
  scale = tab.bounding_box(css(canvas)).width / frame.width
  color =
    tab.color_at(css(canvas), (frame.width / 2.0 + place.x) * scale, (frame.top - place.y) * scale)
  if color.a < 128 { return "-" }
  if color.r < 100 { "A" } else if color.g > 130 { "B" } else { "C" }
}

// Puts the pointer on a stitch of the star's chart. Both numbers count from 1, as the chart's do.
pub fn point_at_stitch(tab: BrowserTab, line: Int, stitch: Int) {
  tab.point_at(css("#chart"), F64(stitch) - 0.5, 9.5 - F64(line))
}

// The yarns of one line of the chart, in the first colorway. Line 1 is at the bottom.
pub fn chart_line(tab: BrowserTab, line: Int) -> Text {
  stitches = "#chart .stitch[y='{chart_height(tab) - line}']"
  fills = List.filled_by(
    tab.count(css(stitches)),
    x => tab.attribute(css("{stitches}[x='{x}']"), "fill") else "",
  )
  fills.join("").replace("#2b4568ff", "A").replace("#f4eddfff", "B").replace("#d9603bff", "C")
}

// Every line of the chart, from the top down.
pub fn chart_lines(tab: BrowserTab) -> List<Text> {
  List.filled_by(chart_height(tab), at => chart_line(tab, at + 1)).reversed()
}

fn chart_height(tab: BrowserTab) -> Int { tab.count(css("#chart .stitch[x='0']")) }

pub fn open_by_touch(width: Int) -> BrowserTab {
  tab = open_blank_tab()
  tab.add_touch_screen()
  tab.resize(width, 800)
  tab.visit("/")
  tab
}
