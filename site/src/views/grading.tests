import test_tabs { BrowserTab, css }
import ../rules/motif { Motif }
import ../rules/samples { easy_design, with_cell }
import ../rules/sizes { Cut }
import ../steps { open_at_easy_gauge, open_design, table_lines }

with test_tabs

fn open_two_sizes() -> BrowserTab {
  tab = open_at_easy_gauge()
  tab.click("All sizes")
  tab.type("Smallest", "L")
  tab.type("Largest", "XL")
  tab
}

fn lines(tab: BrowserTab) -> List<Text> { table_lines(tab, ".grading", 3) }

test "each size in the range has a column of its own figures" {
  tab = open_two_sizes()
  expect tab.texts(css(".grading th")) == ["Size", "L", "XL"]
  expect lines(tab)[..3] == [
    "Motif | Doesn't fit | 10 repeats",
    "Chest | 112.0 0.0 | 120.0 −2.0",
    "Body length | 64.1 +0.1 | 66.1 +0.1",
  ]
  expect lines(tab)[11] == "Sleeve | 176 rows 45 + 32 − 66 = 11 | 181 rows 47 + 38 − 74 = 11"
  expect tab.texts(css(".grading .flagged")) == ["Doesn't fit"]
}

test "a chart of plain lines is marked in the sizes that are too short for it" {
  var design = easy_design(Cut { fit: :relaxed, body_length: :cropped })
  design.gauge.rows = 14
  design.pattern.motif = Motif { picture: List.filled(24, "oo") }
  design.largest = :s
  tab = open_design(design)
  tab.click("All sizes")
  expect lines(tab)[0] == "Motif | Doesn't fit | Fits"
  expect tab.texts(css(".grading .flagged")) == ["Doesn't fit"]
}

test "lines come and go with the motif and the shoulders" {
  tab = open_two_sizes()
  tab.click("No motif")
  tab.click("Set-in")
  expect lines(tab)[0] == "Chest | 112.0 0.0 | 122.0 0.0"
  expect lines(tab)[2] == "Shoulders | 42.0 0.0 | 45.0 +0.5"
}

test "the buyer's figures and tolerances are shown, and no others are called the buyer's" {
  var design = Design { ..easy_design(Cut {}), smallest: :l, largest: :xl }
  design = with_cell(with_cell(design, :length, :size(:xl), "70.3"), :chest, :tolerance, "2")
  tab = open_design(with_cell(design, :shoulders, :size(:l), "42"))
  tab.click("All sizes")
  expect lines(tab)[1..3]
    == ["Chest ±2.0 | 112.0 0.0 | 120.0 −2.0", "Body length | 64.1 +0.1 | 70.5 +0.2 buyer's 70.3"]
  expect tab.count(css(".buyers")) == 1
}
