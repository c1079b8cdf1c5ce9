// The order that README.md takes a newcomer through. If a figure changes here, change it there too.
import test_tabs { css, open_tab }
import ./steps { enter, knitting_sheet_from, type_cell, verdicts }

with test_tabs

test "README.md's order comes out as it's shown, from the yarn to the knitting sheet" {
  set_time_limit(120s)
  tab = open_tab("/")
  tab.type("Yarn weight", "Aran, 4 gg")
  expect (tab.value("Stitches in 10 cm"), tab.value("Rows in 10 cm")) == ("18.0", "24.0")
  for choice in ["V-neck", "Set-in"] { tab.click(choice) }
  enter(tab, "Hem rib, cm", "8")
  tab.click("Diamond")
  tab.type("Smallest", "S")
  tab.type("Largest", "L")
  tab.click("Buyer's spec")
  for (size, length) in [("S", "60"), ("M", "63"), ("L", "66")] {
    type_cell(tab, :length, size, length)
  }

  expect verdicts(tab) == ["Fits", "Fits", "Motif doesn't fit"]

  tab.click("Garment")
  expect tab.is_visible("L: Motif doesn't fit")
  expect tab.has_text(
    css(".size-verdict"),
    "repeats, 13, would put the chest +3.6 cm out, and ±3.0 cm is allowed.",
  )
  tab.click("Knit at 18.1 stitches")
  expect verdicts(tab) == ["Fits", "Fits", "Fits"]
  expect tab.texts(css(".sizes .chest")) == ["97.2 cm", "106.1 cm", "114.9 cm"]
  tab.click("Row by row")
  expect tab.texts(css(".account")) == ["105 to start + 0 increased − 97 decreased = 8 to finish"]

  sheet = knitting_sheet_from(tab)
  expect tab.downloads()[0].name == "sweater.txt"
  part_for_l = sheet.cut_text("==== Size L: Fits ====").1 else ""
  for line in [
    "Chest: 114.9 cm (+2.9 from 112.0)",
    "Body length: 65.8 cm (−0.2 from the buyer's 66.0)",
    "Hem rib: 7.9 cm (19 rows)",
    "L Front, knit 1\nStarting + increased − decreased = finishing: 105 + 0 − 97 = 8",
  ] {
    expect part_for_l.contains("\n{line}\n")
  }
}
