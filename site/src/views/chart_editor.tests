import test_tabs { BrowserTab, css, open_tab }
import ../steps { chart_lines, first_chart_line, open_easy_design, point_at_stitch, verdicts }

with test_tabs

fn open_chart() -> BrowserTab {
  tab = open_easy_design()
  tab.click("Edit the chart")
  tab
}

test "a stroke paints both sides, may leave the chart, and ends when the pointer lifts" {
  set_time_limit(120s)
  tab = open_chart()
  expect first_chart_line(tab) == "AAAABAAABAAA"
  tab.click("Paint with C")
  point_at_stitch(tab, 1, 3)
  tab.pointer_down()
  point_at_stitch(tab, 1, 2)
  point_at_stitch(tab, 0, 1)
  tab.pointer_up()
  point_at_stitch(tab, 1, 7)
  expect first_chart_line(tab) == "ACCABAAABACC"
  expect tab.attribute("Star", "aria-pressed") == "false"
}

test "a stroke paints every stitch between two positions, and is one step to undo" {
  set_time_limit(120s)
  tab = open_tab("/")
  for control in ["Edit the chart", "Mirror", "Paint with C"] { tab.click(control) }
  star = chart_lines(tab)
  point_at_stitch(tab, 3, 1)
  tab.pointer_down()
  point_at_stitch(tab, 3, 12)
  tab.pointer_up()
  expect chart_lines(tab) == star[..6] + ["CCCCCCCCCCCC"] + star[7..]
  tab.click("Undo")
  expect tab.attribute("Star", "aria-pressed") == "true" and tab.is_disabled("Undo")
}

// Draws a finger along the first line, and leaves it down.
fn touch_stitches(tab: BrowserTab, first: Int, last: Int) {
  tab.finger_down(css("#chart"), F64(first) - 0.5, 8.5)
  tab.finger_move(css("#chart"), F64(last) - 0.5, 8.5)
}

test "a stroke that the browser cancels keeps what it painted, and paints no more" {
  set_time_limit(120s)
  tab = open_chart()
  tab.click("Paint with C")
  touch_stitches(tab, 2, 3)
  tab.cancel_touch()
  point_at_stitch(tab, 1, 6)
  point_at_stitch(tab, 1, 7)
  expect first_chart_line(tab) == "ACCABAAABACC"
  tab.reload()
  tab.click("Edit the chart")
  expect first_chart_line(tab) == "ACCABAAABACC"
}

test "a canceled stroke and the next one are each a step to undo" {
  set_time_limit(120s)
  tab = open_chart()
  tab.click("Paint with C")
  touch_stitches(tab, 2, 3)
  tab.cancel_touch()
  touch_stitches(tab, 6, 7)
  tab.finger_up()
  expect first_chart_line(tab) == "ACCABCCCBACC"
  tab.click("Undo")
  expect first_chart_line(tab) == "ACCABAAABACC"
  tab.click("Undo")
  expect first_chart_line(tab) == "AAAABAAABAAA"
}

test "the keys paint one side when mirroring is off" {
  tab = open_chart()
  tab.click("Mirror")
  for key in ["left", "down", "right", "space"] { tab.press_in(css("#chart"), key) }
  expect first_chart_line(tab) == "ABAABAAABAAA"
}

test "the cursor stays on a chart that shrinks under it" {
  tab = open_chart()
  for key in ["up", "up", "right", "right", "right"] { tab.press_in(css("#chart"), key) }
  tab.click("No motif")
  expect tab.is_disabled("Narrower") and tab.is_disabled("Shorter")
  tab.press_in(css("#chart"), "space")
  expect tab.attribute(css("#chart .stitch[x='1']"), "fill") == "#f4eddfff"
}

test "a narrower repeat changes which sizes fit" {
  tab = open_chart()
  tab.click("Narrower")
  tab.click("Taller")
  expect tab.count(css("#chart .stitch")) == 10 * 10

  // Chests now go up by 10 cm, which S at 96 and M at 104 both miss by 4.
  expect verdicts(tab).map(it => it == "Fits") == [true, false, false, true, true, true, true]
}
