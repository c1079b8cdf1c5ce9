import test_tabs { BrowserTab, css, open_tab }
import ../steps { copy_link, enter, offers, open_spec, spreadsheet_from, type_cell, verdicts }

with test_tabs

const hem = "Hem rib, cm"
const cuff = "Cuff rib, cm"

// The rows of rib on L's front and on its sleeve, as the spreadsheet has them.
fn rib_rows(tab: BrowserTab) -> List<Int> {
  file = spreadsheet_from(tab)
  rows = file.lines().filter(it => it.starts_with("L,") and it.contains("1×1 rib"))
  ["Front", "Sleeve"].map(piece => rows.count(it => it.contains(",{piece},")))
}

test "the ribs' depths stay through another yarn and arm, and an empty field shows the page's own" {
  set_time_limit(120s)
  tab = open_tab("/")
  expect [hem, cuff].map(it => (tab.value(it), tab.attribute(it, "placeholder") else ""))
    == [("", "6.0"), ("", "6.0")]
  enter(tab, hem, "8")
  enter(tab, cuff, "5")
  tab.type("Yarn weight", "Chunky, 3 gg")
  tab.click("¾")
  expect rib_rows(tab) == [16, 10]
  enter(tab, cuff, "")
  expect tab.value(cuff) == "" and tab.attribute(cuff, "placeholder") == "4.5"
  expect rib_rows(tab) == [16, 9]
}

test "a rib's depth that isn't allowed is refused, and the page says what's allowed" {
  set_time_limit(120s)
  tab = open_tab("/")
  enter(tab, hem, each("0.9", "15.1", "8.25", "deep"))
  expect tab.is_visible("Hem rib must be 1 to 15 cm, with one decimal at most.")
  expect tab.value(hem) == "" and tab.is_disabled("Undo") and rib_rows(tab) == [18, 18]
}

test "a rib's depth that's refused leaves the one that was there" {
  set_time_limit(120s)
  tab = open_tab("/")
  enter(tab, cuff, "10,5")
  enter(tab, cuff, "16")
  expect tab.is_visible("Cuff rib must be 1 to 15 cm, with one decimal at most.")
  expect tab.value(cuff) == "10.5" and rib_rows(tab) == [18, 32]
}

test "L fits with the shallowest hem and with the deepest" {
  set_time_limit(120s)
  (depth, rows) = each(("1", 3), ("15", 45))
  tab = open_tab("/")
  enter(tab, hem, depth)
  expect rib_rows(tab) == [rows, 18] and verdicts(tab)[3] == "Fits"
}

test "a depth is undone, saved, linked and set aside, and outlasts the spec" {
  set_time_limit(120s)
  tab = open_spec()
  type_cell(tab, :chest, "L", "110")
  enter(tab, hem, "8")
  tab.click("Undo")
  expect tab.value(hem) == "" and tab.is_visible("The buyer's spec has 1 cell filled.")
  tab.click("Redo")
  expect tab.value(hem) == "8.0"
  tab.reload()
  expect tab.value(hem) == "8.0"

  expect open_tab(copy_link(tab), browser: "another").value(hem) == "8.0"

  for control in ["Buyer's spec", "Clear the spec"] { tab.click(control) }
  expect tab.value(hem) == "8.0" and tab.is_visible("The buyer's spec has 0 cells filled.")
  enter(tab, hem, "3")
  tab.click("Classic, Crew, Raglan, buyer's spec")
  expect tab.value(hem) == "8.0"
}

test "an offered change leaves the depths alone" {
  set_time_limit(120s)
  tab = open_tab("/")
  tab.type("Largest", "M")
  enter(tab, hem, "8")
  enter(tab, cuff, "5")
  tab.click(offers(tab)[0])
  expect verdicts(tab) == ["Fits", "Fits", "Fits"]
  expect (tab.value(hem), tab.value(cuff)) == ("8.0", "5.0")
}

fn chest_of_l(tab: BrowserTab) -> Text { tab.texts(css(".sizes .chest"))[3] }

test "the keys undo and redo a density that's been entered, from its own field" {
  set_time_limit(120s)
  stitches = "Stitches in 10 cm"
  tab = open_tab("/")
  enter(tab, stitches, "25")
  expect chest_of_l(tab) == "112.0 cm"
  tab.press("ctrl+z")
  expect (tab.value(stitches), chest_of_l(tab)) == ("22.0", "109.1 cm")
  tab.press("ctrl+shift+z")
  expect (tab.value(stitches), chest_of_l(tab)) == ("25.0", "112.0 cm")
  expect tab.is_focused(stitches)
  tab.press("ctrl+z")
  tab.reload()
  expect (tab.value(stitches), chest_of_l(tab)) == ("22.0", "109.1 cm")

  enter(tab, "Tolerance, ± cm", "2")
  expect verdicts(tab)[3] == "Motif doesn't fit"
  tab.press("ctrl+z")
  expect (tab.value("Tolerance, ± cm"), verdicts(tab)[3]) == ("3.0", "Fits")
}

test "the keys undo a depth that's been entered, but only the typing of one that hasn't" {
  set_time_limit(120s)
  tab = open_tab("/")
  enter(tab, hem, "8")
  tab.press("ctrl+z")
  expect tab.value(hem) == "" and rib_rows(tab) == [18, 18]
  enter(tab, hem, "9")
  expect tab.value(hem) == "9.0" and rib_rows(tab) == [27, 18]
  tab.type(cuff, "5")
  tab.press("ctrl+z")
  expect (tab.value(hem), tab.value(cuff)) == ("9.0", "") and rib_rows(tab) == [27, 18]
}
