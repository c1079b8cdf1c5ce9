import test_tabs { BrowserTab, css, open_tab }
import ./rules/design { Design }
import ./rules/library
import ./rules/motif { Motif }
import ./rules/samples { with_cell }
import ./rules/sizes { BodySize, Measure }
import ./steps {
  enter, knitting_sheet_from, offers, open_at_easy_gauge, open_design, open_spec, spec_cell,
  table_lines, type_cell, verdicts,
}
import ./wording { cm }

with test_tabs

const cut = "Motif doesn't fit"

test "each size shows its chest, and is flagged if the motif can't fit" {
  tab = open_at_easy_gauge()
  expect tab.texts(css(".sizes .chest"))
    == ["88.0 cm", "96.0 cm", "104.0 cm", "112.0 cm", "120.0 cm", "132.0 cm", "144.0 cm"]
  expect verdicts(tab) == [cut, "Fits", cut, cut, "Fits", "Fits", "Fits"]
  expect tab.has_text(
    css(".size-verdict"),
    "repeats, 9, would put the chest +4.0 cm out, and ±3.0 cm",
  )
}

test "more tolerance lets the motif move the chest" {
  tab = open_at_easy_gauge()
  enter(tab, "Tolerance, ± cm", "4")
  expect verdicts(tab) == ["Fits", "Fits", "Same chest", "Same chest", "Fits", "Fits", "Fits"]
  expect tab.texts(css(".measurements td"))[..4] == ["Chest", "104.0", "108.0", "+4.0"]
  tab.click("Size L")
  expect tab.texts(css(".measurements td"))[..4] == ["Chest", "112.0", "108.0", "−4.0"]
  expect tab.has_text(css(".size-verdict"), "each have 9 whole repeats")
  expect tab.texts(css(".size-verdict .flagged")) == ["Its chest comes out the same as in size M."]
  tab.click("Size S")
  expect tab.count(css(".size-verdict .flagged")) == 0
}

test "the measurements follow each choice of shape" {
  tab = open_at_easy_gauge()
  for choice in ["No motif", "Relaxed", "Cropped", "V-neck", "Set-in", "¾"] { tab.click(choice) }
  expect table_lines(tab, ".measurements", 4) == [
    "Chest | 112.0 | 112.0 | 0.0",
    "Body length | 50.0 | 50.0 | 0.0",
    "Shoulders | 41.0 | 41.0 | 0.0",
    "Armhole depth | 22.5 | 22.4 | −0.1",
    "Neck width | 17.0 | 17.0 | 0.0",
    "Neck depth | 18.4 | 18.4 | 0.0",
    "Upper arm | 37.5 | 38.0 | +0.5",
    "Cuff | 27.0 | 27.0 | 0.0",
    "Sleeve seam | 30.6 | 30.8 | +0.2",
  ]
}

test "a measurement that misses the tolerance is marked" {
  tab = open_at_easy_gauge()
  tab.click("No motif")
  enter(tab, "Tolerance, ± cm", "0.4")
  expect tab.is_visible("M: Out of tolerance")
  expect tab.is_visible("Upper arm: +0.5 cm is outside ±0.4 cm.")
  expect tab.texts(css(".measurements .flagged")) == ["Upper arm", "35.5", "36.0", "+0.5"]
}

test "a density that's blank, misspelled or out of range changes nothing" {
  set_time_limit(120s)
  tab = open_at_easy_gauge()
  before = tab.texts(css(".sizes .chest"))
  enter(tab, "Stitches in 10 cm", each("", "many", "0", "-20", "700"))
  expect tab.texts(css(".sizes .chest")) == before
}

test "a yarn weight fills in both densities, and a typed one is your own" {
  tab = open_at_easy_gauge()
  expect tab.value("Yarn weight") == "own"
  tab.type("Yarn weight", "Chunky, 3 gg")
  expect (tab.value("Stitches in 10 cm"), tab.value("Rows in 10 cm")) == ("14.0", "20.0")
}

test "the ends of the range can't cross, and the size on show stays inside it" {
  tab = open_tab("/")
  tab.type("Largest", "S")
  expect tab.texts(css(".sizes strong")) == ["XS", "S"]
  expect tab.texts(css(".sizes [aria-pressed=true] strong")) == ["S"]
  tab.type("Smallest", "2XL")
  expect tab.texts(css(".sizes [aria-pressed=true] strong")) == ["2XL"]
  expect tab.count(css(".sizes button")) == 1
}

test "a flagged size offers a change, which clears every flag" {
  tab = open_at_easy_gauge()
  tab.type("Largest", "M")
  tab.click("Allow ±4.0 cm")
  expect verdicts(tab) == List.filled(3, "Fits")
  expect tab.value("Tolerance, ± cm") == "4.0"
  expect tab.count(css(".remedies")) == 0
}

test "every workspace fits a phone" {
  set_time_limit(120s)
  tab = open_tab("/")
  tab.resize(390, 800)
  for title in ["Garment", "Row by row", "All sizes", "Buyer's spec"] {
    tab.click(title)
    expect not tab.overflows_horizontally(css("html"))
    expect not tab.overflows_horizontally(css(".sizes"))
  }
}

test "random use never breaks the page" {
  set_time_limit(5m)
  open_tab("/").run_random_steps(40)
}

test "two sizes with the same chest are both flagged, until the range leaves one out" {
  tab = open_tab("/")
  enter(tab, "Tolerance, ± cm", "5.1")
  expect tab.texts(css(".sizes .chest"))[2..4] == ["109.1 cm", "109.1 cm"]
  expect verdicts(tab) == ["Fits", "Fits", "Same chest", "Same chest", "Fits", "Fits", "Fits"]
  tab.click("Size M")
  expect tab.is_visible("M: Same chest")
  expect tab.is_visible("Its chest comes out the same as in size L.")
  expect tab.has_text(css(".size-verdict"), "Every measurement is within ±5.1 cm.")
  tab.click("All sizes")
  expect tab.texts(css(".grading .flagged")) == ["109.1 +5.1", "109.1 −2.9"]

  tab.type("Largest", "M")
  expect tab.texts(css(".sizes .chest"))[2] == "109.1 cm"
  expect verdicts(tab) == ["Fits", "Fits", "Fits"]
  expect tab.count(css(".grading .flagged")) == 0
}

test "a change that would give two sizes the same chest isn't offered" {
  tab = open_tab("/")
  tab.click("Size M")
  expect tab.texts(css(".sizes .chest"))[2] == "103.6 cm" and verdicts(tab)[2] == cut
  expect offers(tab) == []
  expect tab.has_text(css(".remedies"), "No small change fits every size.")
  tab.type("Largest", "M")
  expect offers(tab) == ["Knit at 22.5 stitches", "Allow ±5.1 cm"]
}

test "a size whose sleeve is too short for the motif is flagged, and one with just room isn't" {
  tab = open_tab("/")
  tab.type("Yarn weight", "Chunky, 3 gg")
  for choice in ["Selbu rose", "Short", "Size XS"] { tab.click(choice) }
  enter(tab, "Tolerance, ± cm", "5.0")
  expect tab.texts(css(".sizes .chest"))[..2] == ["91.4 cm", "91.4 cm"]
  expect verdicts(tab)[..2] == [cut, "Same chest"]
  expect tab.has_text(
    css(".size-verdict"),
    "The motif has 13 lines, and the sleeve has only 12 rows from its rib to the underarm",
  )
  expect tab.is_visible("Its chest comes out the same as in size S.")
  tab.click("All sizes")
  expect tab.texts(css(".grading td"))[..3] == ["Motif", "Doesn't fit", "4 repeats"]

  tab.type("Smallest", "S")
  expect verdicts(tab)[0] == "Fits"
}

test "widening is offered for the star, but not for a zigzag that it would break" {
  tab = open_tab("/")
  tab.type("Yarn weight", "Aran, 4 gg")
  for choice in ["Zigzag", "Close", "Size S"] { tab.click(choice) }
  expect offers(tab) == ["Knit at 17.9 stitches", "Allow ±3.3 cm"]
  tab.click("Edit the chart")
  tab.click("Wider")
  expect tab.count(css("#chart .stitch")) == 8 * 5

  tab.type("Yarn weight", "Four-ply, 7 gg")
  for choice in ["Star", "Relaxed", "Size 2XL"] { tab.click(choice) }
  expect offers(tab).has("Widen the repeat to 14")
}

fn open_one_size_with_chart(picture: List<Text>, size: BodySize) -> BrowserTab {
  var design = Design { smallest: size, largest: size }
  design.pattern.motif = Motif { picture }
  open_design(design)
}

test "widening is offered for one heart, but not for two side by side" {
  set_time_limit(120s)
  heart = library.motifs[4].value.picture
  tab = open_one_size_with_chart(heart.map(it => it.repeat(2)), :xl)
  expect offers(tab) == ["Knit at 21.8 stitches", "Allow ±3.8 cm"]
  tab.click("Heart")
  expect offers(tab) == ["Knit at 21.8 stitches", "Widen the repeat to 12", "Allow ±3.8 cm"]
  tab.click("Widen the repeat to 12")
  expect tab.texts(css(".sizes .chest")) == ["120.0 cm"] and verdicts(tab) == ["Fits"]
}

test "widening isn't offered for two copies of an odd width" {
  tab = open_one_size_with_chart(["...#......#...", "..###....###..", "...#......#..."], :s)
  expect offers(tab) == ["Knit at 22.7 stitches", "Allow ±5.8 cm"]
}

test "two sizes whose chests are out of order name each other, until the range leaves one out" {
  tab = open_design(with_cell(Design {}, :chest, :size(:s), "76"))
  expect tab.texts(css(".sizes .chest"))[..2] == ["87.3 cm", "76.4 cm"]
  expect verdicts(tab)[..3] == ["Out of order", "Out of order", cut]
  tab.click("Size XS")
  expect tab.texts(css(".size-verdict .flagged")) == ["Its chest comes out larger than in size S."]
  tab.click("Size S")
  expect tab.texts(css(".size-verdict .flagged"))
    == ["Its chest comes out smaller than in size XS."]
  tab.click("All sizes")
  expect tab.texts(css(".grading .flagged"))
      .filter(it => it != "Doesn't fit")
      .map(it => "{it[..4]}")
    == ["87.3", "76.4"]
  tab.type("Smallest", "S")
  expect verdicts(tab)[0] == "Fits"
}

test "Garment shows which figures are the buyer's, and each tolerance from the table" {
  design = with_cell(Design {}, :chest, :size(:l), "119")
  tab = open_design(with_cell(design, :neck_width, :tolerance, "0.1"))
  expect table_lines(tab, ".measurements", 4)[..4] == [
    "Chest | buyer's 119.0 | 120.0 | +1.0",
    "Body length | 64.0 | 64.0 | 0.0",
    "Armhole depth | 24.5 | 24.7 | +0.2",
    "Neck width ±0.1 | 17.5 | 17.3 | −0.2",
  ]
  expect tab.has_text(css(".size-verdict"), "Neck width: −0.2 cm is outside ±0.1 cm.")
  tab.click("Size S")
  expect tab.count(css(".buyers")) == 0
}

test "no figure is cut off by what the buyer's spec adds to it" {
  set_time_limit(120s)
  design = with_cell(with_cell(Design {}, :length, :size(:l), "105.5"), :armhole, :tolerance, "10")
  tab = open_design(with_cell(design, :shoulders, :size(:xxxl), "70"))
  expect not tab.overflows_horizontally(css(".measurements"))
  for control in ["Set-in", "Buyer's spec"] { tab.click(control) }
  expect not tab.overflows_horizontally(css(".buyer-table"))
  expect not tab.overflows_horizontally(css(spec_cell(tab, :chest, "3XL")))
}

// The test's browser has scroll bars that take no room. So the window is narrowed until the column
// beside the garment has just the width that one of 17 pixels would leave it on a laptop.
test "every “Out by” figure is whole in a column that has a scroll bar" {
  set_time_limit(120s)
  var design = Design {}
  if each(false, true) {
    for measure in Measure.all {
      design = with_cell(design, measure, :size(:l), cm(design.own_figure(:l, measure)))
    }
  }

  tab = open_design(design)
  tab.resize(1366, 768)
  room = tab.bounding_box(css(".garment .stack")).width - 17.0
  tab.resize(362, 768)
  column = tab.bounding_box(css(".garment .stack"))
  expect column.width <= room
  expect tab.texts(css(".measurements :is(th, td):last-child"))[..2] == ["Out by", "−2.9"]
  expect not tab.overflows_horizontally(css(".measurements"))
  for cell in tab.bounding_boxes(css(".measurements :is(th, td):last-child")) {
    expect cell.x + cell.width <= column.x + column.width + 0.5
  }
}

test "a size can have another's chest and be out of order both ways, and the sheet says each in turn" {
  set_time_limit(120s)
  tab = open_spec()
  for (size, chest) in [("XS", "120"), ("S", "109"), ("M", "98")] {
    type_cell(tab, :chest, size, chest)
  }

  expect verdicts(tab)
    == ["Same chest", "Same chest", "Out of order", "Same chest", "Same chest", "Fits", "Fits"]
  expect knitting_sheet_from(tab).contains("""
    ==== Size S: Same chest ====
    Its chest comes out the same as in size L.
    Its chest comes out smaller than in size XS.
    Its chest comes out larger than in size M.
    """)
}

test "when no change is offered, the advice names the buyer's spec only if that has a figure" {
  set_time_limit(120s)
  tab = open_tab("/")
  tab.click("Size M")
  expect tab.texts(css(".remedies"))
    == ["No small change fits every size. Try a smaller motif or a finer yarn."]
  tab.click("Buyer's spec")
  type_cell(tab, :chest, "XS", "88")
  tab.click("Garment")
  expect tab.is_visible("M: Motif doesn't fit")
  expect tab.texts(css(".remedies")) == [
    "No small change fits every size. Check the buyer's spec, or try a smaller motif or a finer yarn.",
  ]
}
