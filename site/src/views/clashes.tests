import test_tabs { css }
import ../rules/design { Design }
import ../rules/samples { with_cell }
import ../steps { offers, open_design, table_lines, verdicts }

with test_tabs

const wide_cuff = "The cuff, 38.1 cm, is wider than the upper arm, 38.0 cm."

test "a size that can't be knitted has its reasons in place of its drawing and its rows" {
  set_time_limit(120s)
  tab = open_design(with_cell(Design {}, :cuff, :size(:l), "38.1"))
  expect verdicts(tab)[2..5] == ["Motif doesn't fit", "Can't be knitted", "Fits"]
  for workspace in ["Garment", "Row by row"] {
    tab.click(workspace)
    expect tab.is_visible("L: Can't be knitted") and tab.texts(css(".clashes p")) == [wide_cuff]
    expect tab.count(css("main canvas, main table")) == 0
    tab.click("Size XL")
    expect tab.count(css(".clashes")) == 0 and tab.count(css("main table")) == 1
    tab.click("Size L")
  }
}

test "All sizes has no figures for a size that can't be knitted, even if it's the first" {
  tab = open_design(with_cell(Design { smallest: :l, largest: :xl }, :cuff, :size(:l), "38.1"))
  tab.click("All sizes")
  lines = table_lines(tab, ".grading", 3)
  expect lines[..2] == ["Motif | Can't be knitted | 11 repeats", "Chest | — | 120.0 −2.0"]
  expect lines.size == 13 and lines[1..].all(it => it.contains("| — |"))
  expect tab.texts(css(".clashes p")) == [wide_cuff]
}

test "a change is offered only if it lets the size be knitted, and it leaves the figures alone" {
  var design = Design { smallest: :l, largest: :l }
  design.cut.sleeve = :set_in
  tab = open_design(with_cell(design, :shoulders, :size(:l), "54.6"))
  expect offers(tab) == ["Knit at 21.9 stitches", "Widen the repeat to 14"]
  tab.click("Knit at 21.9 stitches")
  expect verdicts(tab) == ["Fits"] and tab.texts(css(".measurements td"))[9] == "buyer's 54.6"
  expect offers(open_design(with_cell(design, :cuff, :size(:l), "38.1"))) == []
}
