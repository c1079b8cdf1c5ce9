import random
import test_tabs { BrowserTab, css, open_tab }
import ../rules/design { Design }
import ../rules/motif { Motif }
import ../steps {
  chart_line, chart_lines, knitting_sheet_from, open_at_easy_gauge, open_design, point_at_stitch,
  verdicts,
}

with test_tabs

fn open_editor() -> BrowserTab {
  tab = open_at_easy_gauge()
  tab.click("Edit the chart")
  tab
}

test "a stroke paints both sides, may leave the chart, and ends when the pointer lifts" {
  set_time_limit(120s)
  tab = open_editor()
  expect chart_line(tab, 1) == "AAAABAAABAAA"
  tab.click("Paint with C")
  point_at_stitch(tab, 1, 3)
  tab.pointer_down()
  point_at_stitch(tab, 1, 2)
  point_at_stitch(tab, 0, 1)
  tab.pointer_up()
  point_at_stitch(tab, 1, 7)
  expect chart_line(tab, 1) == "ACCABAAABACC"
  expect tab.attribute("Star", "aria-pressed") == "false"
}

test "a stroke paints every stitch between two positions, and is one step to undo" {
  set_time_limit(120s)
  tab = open_tab("/")
  for control in ["Edit the chart", "Mirror", "Paint with C"] { tab.click(control) }
  star = chart_lines(tab)
  point_at_stitch(tab, 3, 1)
  tab.pointer_down()
  point_at_stitch(tab, 3, 12)
  tab.pointer_up()
  expect chart_lines(tab) == star[..6] + ["CCCCCCCCCCCC"] + star[7..]
  tab.click("Undo")
  expect tab.attribute("Star", "aria-pressed") == "true" and tab.is_disabled("Undo")
}

// A blank chart of the star's size.
fn open_blank_editor() -> BrowserTab {
  var blank = Design {}
  blank.pattern.motif = Motif { picture: List.filled(9, ".".repeat(12)) }
  tab = open_design(blank)
  tab.click("Edit the chart")
  tab
}

// A line and a stitch, both counted from 1. Line 0 and stitch 13 are among the chart's numbers.
type Place = (Int, Int)

fn is_on_chart(place: Place) -> Bool { place.0 >= 1 and place.1 <= 12 }

// For each step along a ruler laid between two places, the one or two stitches that are nearest.
fn under_ruler(from: Place, to: Place) -> List<List<Place>> {
  steps = max(max((to.0 - from.0).abs(), (to.1 - from.1).abs()), 1)
  List.filled_by(steps + 1, step => {
    line = F64(from.0) + F64((to.0 - from.0) * step) / F64(steps)
    stitch = F64(from.1) + F64((to.1 - from.1) * step) / F64(steps)
    List
      .filled_by(9 * 12, at => (1 + at / 12, 1 + at % 12))
      .filter(it => (F64(it.0) - line).abs() <= 0.5 and (F64(it.1) - stitch).abs() <= 0.5)
  })
}

test "any stroke paints just the straight runs between its positions on the chart" {
  set_time_limit(3m)
  seed = each(0..6)
  var dice = random.new(seed), path = List<Place>()
  for _ in 0..6 {
    path.push((1 + dice.below(9), 1 + dice.below(12)))
    if dice.below(4) == 0 {
      path.push(if dice.below(2) == 0 { (0, 6) } else { (5, 13) })
    }
  }

  tab = open_blank_editor()
  is_mirrored = seed % 2 == 0
  if not is_mirrored { tab.click("Mirror") }
  var wanted = List<List<Place>>()
  for at, place in path {
    point_at_stitch(tab, place.0, place.1)
    if at == 0 { tab.pointer_down() }
    if not is_on_chart(place) { continue }
    from = if at > 0 and is_on_chart(path[at - 1]) { path[at - 1] } else { place }
    wanted += under_ruler(from, place)
  }

  tab.pointer_up()
  if is_mirrored {
    wanted += wanted.map(near => near.map(it => (it.0, 1 + (13 - it.1) % 12)))
  }

  lines = chart_lines(tab)
  painted = List
    .filled_by(9 * 12, at => (1 + at / 12, 1 + at % 12))
    .filter(it => lines[9 - it.0][it.1 - 1] == 'B')
  expect wanted.all(near => near.any(it => painted.has(it)))
  expect painted.all(it => wanted.any(near => near.has(it)))
  tab.click("Undo")
  expect chart_lines(tab) == List.filled(9, "A".repeat(12))
}

// Draws a finger along the first line, and leaves it down.
fn touch_stitches(tab: BrowserTab, first: Int, last: Int) {
  tab.finger_down(css("#chart"), F64(first) - 0.5, 8.5)
  tab.finger_move(css("#chart"), F64(last) - 0.5, 8.5)
}

test "two fingers each paint their own run, and nothing between them" {
  set_time_limit(120s)
  tab = open_blank_editor()
  tab.click("Mirror")
  tab.finger_down(css("#chart"), 0.5, 8.5, finger: 1)
  tab.finger_down(css("#chart"), 11.5, 0.5, finger: 2)
  tab.finger_move(css("#chart"), 11.5, 8.5, finger: 1)
  tab.finger_move(css("#chart"), 0.5, 0.5, finger: 2)
  for finger in [1, 2] { tab.finger_up(finger: finger) }
  expect chart_lines(tab) == ["B".repeat(12)] + List.filled(7, "A".repeat(12)) + ["B".repeat(12)]
}

test "a stroke goes on if the chart shrinks under it" {
  set_time_limit(120s)
  tab = open_blank_editor()
  for control in ["Mirror", "Wider"] { tab.click(control) }
  point_at_stitch(tab, 1, 14)
  tab.pointer_down()
  for _ in 0..2 { tab.press("ctrl+z") }
  point_at_stitch(tab, 1, 10)
  tab.pointer_up()
  expect chart_line(tab, 1) == "AAAAAAAAABBB"
}

test "a stroke that the browser cancels keeps what it painted, and paints no more" {
  set_time_limit(120s)
  tab = open_editor()
  tab.click("Paint with C")
  touch_stitches(tab, 2, 3)
  tab.cancel_touch()
  point_at_stitch(tab, 1, 6)
  point_at_stitch(tab, 1, 7)
  expect chart_line(tab, 1) == "ACCABAAABACC"
  tab.reload()
  tab.click("Edit the chart")
  expect chart_line(tab, 1) == "ACCABAAABACC"
}

test "a canceled stroke and the next one are each a step to undo" {
  set_time_limit(120s)
  tab = open_editor()
  tab.click("Paint with C")
  touch_stitches(tab, 2, 3)
  tab.cancel_touch()
  touch_stitches(tab, 6, 7)
  tab.finger_up()
  expect chart_line(tab, 1) == "ACCABCCCBACC"
  tab.click("Undo")
  expect chart_line(tab, 1) == "ACCABAAABACC"
  tab.click("Undo")
  expect chart_line(tab, 1) == "AAAABAAABAAA"
}

test "the keys paint one side when mirroring is off" {
  tab = open_editor()
  tab.click("Mirror")
  for key in ["left", "down", "right", "space"] { tab.press_in(css("#chart"), key) }
  expect chart_line(tab, 1) == "ABAABAAABAAA"
}

test "the cursor stays on a chart that shrinks under it" {
  tab = open_editor()
  for key in ["up", "up", "right", "right", "right"] { tab.press_in(css("#chart"), key) }
  tab.click("No motif")
  expect tab.is_disabled("Narrower") and tab.is_disabled("Shorter")
  tab.press_in(css("#chart"), "space")
  expect tab.attribute(css("#chart .stitch[x='1']"), "fill") == "#f4eddfff"
}

test "a narrower repeat changes which sizes fit" {
  tab = open_editor()
  tab.click("Narrower")
  tab.click("Taller")
  expect tab.count(css("#chart .stitch")) == 10 * 10

  // Chests now go up by 10 cm, which S at 96 and M at 104 both miss by 4.
  expect verdicts(tab).map(it => it == "Fits") == [true, false, false, true, true, true, true]
}

test "a chart grows to 24 by 24 about its middle, and is set aside only when a motif replaces it" {
  set_time_limit(3m)
  tab = open_tab("/")
  tab.click("Edit the chart")
  for _ in 0..6 { tab.click("Wider") }
  for _ in 0..15 { tab.click("Taller") }
  expect tab.is_disabled("Wider") and tab.is_disabled("Taller") and tab.count(css(".kept")) == 0
  cut = "Motif doesn't fit"
  expect verdicts(tab) == ["Fits", cut, cut, "Fits", cut, "Fits", cut]

  sheet = knitting_sheet_from(tab)
  lines = sheet.lines().filter(it => it.starts_with("Line ")).reversed()
  yarns = lines.map(it => it.words().list()[2..].join(""))
  expect yarns[4] == "CAAAAAAAAABCCCBAAAAAAAAA"
  expect yarns[9..] == List.filled(15, "A".repeat(24))

  tab.click("Star")
  expect tab.texts(css(".kept")) == ["Classic, Crew, Raglan"]
}
