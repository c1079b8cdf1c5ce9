import codec
import json
import sha256
import test_tabs { BrowserTab }
import ./rules/design { Tolerance }
import ./rules/library
import ./rules/ribs { Ribs }
import ./rules/samples { Choices, extreme_gauges, with_cell, with_ribs }
import ./rules/sizes { BodyLength, Cut, Fit, Neckline, SleeveLength, SleeveStyle }
import ./rules/sweater { Sweater }
import ./steps { knitting_sheet_from, open_at_easy_gauge, spreadsheet_from }

fn open_s_and_m() -> BrowserTab {
  tab = open_at_easy_gauge()
  tab.type("Smallest", "S")
  tab.type("Largest", "M")
  tab
}

test "the knitting sheet has the chart, and each size's verdict, measurements and rows"
    with test_tabs {
  lines = knitting_sheet_from(open_s_and_m()).lines().map(it => it.words().list().join(" "))
  expect lines.has("Gauge: 20.0 stitches and 25.0 rows in 10 cm")
  expect lines.has("Line 5 C A A A B C C C B A A A")
  expect lines.filter(it => it.starts_with("===="))
    == ["==== Size S: Fits ====", "==== Size M: Motif doesn't fit ===="]
  expect lines.has("Upper arm: 36.0 cm (+0.5 from 35.5)")

  sleeve = lines[(lines.find("M Sleeve, knit 2") else panic("there's no sleeve"))..]
  expect sleeve[1].ends_with(": 43 + 30 − 62 = 11")
  expect sleeve[3 + 114] == "114 Plain in A Bind off 5 Bind off 5 L31–R31 63"
}

test "the spreadsheet has every row of every panel" with test_tabs {
  lines = spreadsheet_from(open_s_and_m()).lines().map(it => "{it.trim()}")
  expect lines.count(it => it.contains(",Start,")) == 2 * 4
  expect lines.count(it => it.starts_with("M,Motif doesn't fit,Front,")) == 149 + 2

  // The center needle knits stitch 7, so L52 is four repeats and four stitches before that.
  expect lines.has("M,Motif doesn't fit,Front,91,Chart line 9 from st 3,,,,L52–R52,105")
}

test "both downloads warn of two sizes with the same chest" {
  design = Design { tolerance: 5.1 }
  sheet = knitting_sheet(design)
  expect sheet.contains(
    "==== Size M: Same chest ====\nIts chest comes out the same as in size L.\n"
  )
  expect sheet.contains(
    "==== Size L: Same chest ====\nIts chest comes out the same as in size M.\n"
  )
  expect sheet.lines().count(it => it.contains("the same as")) == 2
  for line in csv.rows(spreadsheet(design), ',')[1..] {
    expect line[1] == if line[0] is "M" | "L" { "Same chest" } else { "Fits" }
  }
}

// A size's part of a knitting sheet, as it's printed.
data Printed { size: Text, verdict: Text, lines: List<Text>, chest: Text }

fn printed_sizes(sheet: Str) -> List<Printed> {
  sheet.split_text("==== Size ").list()[1..].map(part => {
    lines = part.lines().map(line => "{line}")
    (size, rest) = lines[0].cut_text(": ")
    chest = lines.first_where(it => it.starts_with("Chest: ") and it.ends_with(")")) else ""
    Printed {
      size,
      verdict: (rest else "").replace(" ====", ""),
      lines,
      chest: chest.words().list().get(1) else "",
    }
  })
}

test "both downloads flag just the sizes whose printed chests are alike or out of order, and the sheet names them" (
  choices: Choices,
  one_end: BodySize,
  other_end: BodySize,
) {
  set_time_limit(120s)

  // Few rows keep the files short, and only a loose tolerance makes chests alike.
  var design = Choices { ..choices, tolerance: each(4, 10) }.design()
  design.gauge.rows = 14
  design.start_at(BodySize.all[Int(one_end) / 2])
  design.end_at(BodySize.all[3 + Int(other_end) / 2])
  sizes = printed_sizes(knitting_sheet(design))
  rows = csv.rows(spreadsheet(design), ',')
  expect sizes.size == design.sizes().size
  for own in sizes {
    alike = sizes.filter(it => it.size != own.size and it.chest == own.chest).map(it => it.size)
    warnings = own.lines.filter(it => it.contains("the same as"))
    if alike.is_empty() {
      expect warnings == [] and own.verdict != "Same chest"
    } else {
      expect own.verdict != "Fits"
      expect warnings == ["Its chest comes out the same as in size {alike.join(" and ")}."]
    }

    expect rows.all(row => row[0] != own.size or row[1] == own.verdict)
  }

  expect_order_is_flagged(sizes)
}

fn expect_order_is_flagged(sizes: [Printed]) {
  for at, own in sizes {
    above = sizes[..at].filter(it => girth(it) > girth(own)).map(it => it.size).join(" and ")
    below = sizes[at + 1..].filter(it => girth(it) < girth(own)).map(it => it.size).join(" and ")
    var warnings = List<Text>()
    if above != "" {
      warnings.push("Its chest comes out smaller than in size {above}.")
    }

    if below != "" {
      warnings.push("Its chest comes out larger than in size {below}.")
    }

    expect own.lines.filter(it => it.contains(" than in size ")) == warnings
    expect own.verdict != if warnings.is_empty() { "Out of order" } else { "Fits" }
  }
}

fn girth(size: Printed) -> F64 { size.chest.to_float() else panic("{size.size} has no chest") }

test "a chart is written with its first line at the bottom" {
  expect chart(Motif { picture: ["o.", ".#"] }).lines()[1..] == ["Line 2   C A", "Line 1   A B"]
}

// Each piece's instructions, as the cells that belong under the headings.
fn rows_to_knit(design: Design, size: BodySize, piece: Piece) -> List<List<Text>> {
  instructions.for_piece(Sweater(design, size), piece)
    .map(it => [it.row, it.knit, it.left, it.neck, it.right, it.needles, "{it.stitches}"])
}

test "any design's spreadsheet reads back as its instructions" (choices: Choices, size: BodySize) {
  set_time_limit(120s)
  design = Design { ..choices.design(), smallest: size, largest: size }
  lines = csv.rows(spreadsheet(design), ',')
  expect lines[0][3..] == ["Row", "Knit", "Left edge", "Neck", "Right edge", "Needles", "Stitches"]
  expect lines[1..].all(it => it[0] == size.label and it[1] == verdict(Outcome(design, size)))
  for piece in Piece.all {
    expect lines.filter(it => it[2] == piece.label).map(it => it[3..].list())
      == rows_to_knit(design, size, piece)
  }
}

// Cuts a line of the sheet where the headings begin, so a cell that overruns its column is garbled.
fn under_headings(line: Str, starts: [Int]) -> List<Text> {
  var found = List.filled(starts.size, Text()), at = 0
  for letter in line.chars {
    found[starts.count(start => start <= at) - 1].push_char(letter)
    at += 1
  }

  found.map(cell => "{cell.trim()}")
}

test "any design's knitting sheet has each instruction under its heading" (
  choices: Choices,
  size: BodySize,
  piece: Piece,
) {
  set_time_limit(120s)
  design = Design { ..choices.design(), smallest: size, largest: size }
  title = "{size.label} {piece.label}, knit {piece.copies}"
  sheet = knitting_sheet(design)
  part = sheet.split_text("\n\n").list().first_where(it => it.starts_with(title)) else ""
  lines = part.lines()
  starts = headings.filter_map(heading => lines[2].find_bytes(heading))
  expect lines[3..].map(line => under_headings(line, starts)) == rows_to_knit(design, size, piece)
}

// These checksums were taken before there was a buyer's spec. The first design is a link of that
// time, and the others go through the shapes, with a mix of gauges, motifs and tolerances.
test "a design with no buyer's spec has the downloads that it always had" {
  set_time_limit(5m)
  (sleeve, checksum) = each(
    (SleeveStyle.set_in, "c28ff18c245faf9e"),
    (:raglan, "1c8b5cf029035b09"),
    (:drop, "7e6693ee824a081e"),
  )
  old_link = `{"gauge":{"stitches":18.0,"rows":24.0},"cut":{"fit":"relaxed","neckline":"v_neck","sleeve":"raglan","sleeve_length":"long","body_length":"hip"},"tolerance":5.1,"smallest":"s","largest":"xl"}`
  var designs: List<Design> = [json.decode<Design>(old_link)]
  gauges = [extreme_gauges[0], extreme_gauges[2], library.gauges[0].value, library.gauges[2].value]
  tolerances: List<Tolerance> = [0.2, 3, 10]
  for fit in Fit.all {
    for neckline in Neckline.all {
      at = designs.size
      var design = Design { gauge: gauges[(at + at / 4) % 4], tolerance: tolerances[at / 2 % 3] }
      design.pattern.motif = library.motifs[at % library.motifs.size].value
      design.cut = Cut {
        fit,
        neckline,
        sleeve,
        sleeve_length: SleeveLength.all[at % 3],
        body_length: BodyLength.all[at / 3 % 3],
      }

      designs.push(design)
    }
  }

  var hash = sha256.Sha256()
  for design in designs { hash.add(knitting_sheet(design) + spreadsheet(design)) }
  expect codec.hex(hash.digest()[..8]) == checksum
}

fn sheet_verdicts(design: Design) -> List<Text> {
  printed_sizes(knitting_sheet(design)).map(it => it.verdict)
}

test "a tolerance for the neck flags only the necks that miss it" {
  design = with_cell(Design {}, :neck_width, :tolerance, "0.3")
  expect sheet_verdicts(design)
    == ["Out of tolerance"] + sheet_verdicts(Design {})[1..6].list() + ["Out of tolerance"]
  sizes = printed_sizes(knitting_sheet(design))
  expect sizes[0].lines.has("Neck width: 16.4 cm (+0.4 from 16.0, ±0.3 allowed)")
  expect sizes[0].lines.has("Chest: 87.3 cm (−0.7 from 88.0)")
  expect sizes[6].lines[1].ends_with("Neck width: −0.4 cm is outside ±0.3 cm.")
}

test "the motif is fitted within the chest's own tolerance" {
  sizes = printed_sizes(knitting_sheet(with_cell(Design {}, :chest, :tolerance, "2")))
  expect sizes[1..4].map(it => "{it.verdict} {it.chest}")
    == ["Motif doesn't fit 96.4", "Motif doesn't fit 103.6", "Motif doesn't fit 112.7"]
  expect sizes[1].lines[1].contains("+2.2 cm out, and ±2.0 cm is allowed.")
  expect sizes[4].verdict == "Fits"
  expect sizes[4].lines.has("Chest: 120.0 cm (−2.0 from 122.0, ±2.0 allowed)")
}

test "the sheet knits to the buyer's figures, and says which they are" {
  var design = with_cell(Design { largest: :l }, :chest, :size(:m), "108")
  design = with_cell(with_cell(design, :chest, :size(:l), "119"), :length, :size(:m), "65,5")
  expect sheet_verdicts(design) == List.filled(4, "Fits")
  lines = printed_sizes(knitting_sheet(design))[2].lines
  expect lines.has("Chest: 109.1 cm (+1.1 from the buyer's 108.0)")
  expect lines.has("Body length: 65.4 cm (−0.1 from the buyer's 65.5)")
  expect lines.count(it => it.contains("buyer's")) == 2
  front = rows_to_knit(design, :m, :front)
  expect front[0][1] == "Cast on 121 in A" and front[front.size - 2][0] == "188"
  expect knitting_sheet(with_cell(design, :chest, :tolerance, "2"))
    .contains("Chest: 109.1 cm (+1.1 from the buyer's 108.0, ±2.0 allowed)")
}

test "a size that can't be knitted has no rows in either download, and the others keep theirs" {
  design = with_cell(Design {}, :cuff, :size(:l), "38.1")
  (sizes, before) =
    (printed_sizes(knitting_sheet(design)), printed_sizes(knitting_sheet(Design {})))
  expect sizes[3].lines.filter(it => not it.is_empty())
    == ["L: Can't be knitted ====", "The cuff, 38.1 cm, is wider than the upper arm, 38.0 cm."]
  expect sizes.filter(it => it.size != "L") == before.filter(it => it.size != "L")
  rows = csv.rows(spreadsheet(design), ',')
  expect rows.filter(it => it[0] == "L")
    == [["L", "Can't be knitted", "", "", "", "", "", "", "", ""]]
  expect rows.filter(it => it[0] != "L")
    == csv.rows(spreadsheet(Design {}), ',').filter(it => it[0] != "L")
  expect sheet_verdicts(with_cell(design, :cuff, :size(:l), "38.0"))[3] == "Fits"
}

test "the chest of a size that can't be knitted isn't compared with others" {
  design = with_cell(Design { tolerance: 5.1 }, :cuff, :size(:l), "38.1")
  expect sheet_verdicts(design)[2..4] == ["Fits", "Can't be knitted"]
  expect not knitting_sheet(design).contains("the same as")
  expect not knitting_sheet(with_cell(design, :chest, :size(:l), "60")).contains("Its chest")
}

test "both downloads flag a mistyped chest, and the size that it's out of order with" {
  design = with_cell(Design {}, :chest, :size(:s), "76")
  sizes = printed_sizes(knitting_sheet(design))
  expect sizes[..2].map(it => "{it.verdict} {it.chest} {it.lines[1]}") == [
    "Out of order 87.3 Its chest comes out larger than in size S.",
    "Out of order 76.4 Its chest comes out smaller than in size XS.",
  ]
  for line in csv.rows(spreadsheet(design), ',') {
    expect (line[1] == "Out of order") == (line[0] is "XS" | "S")
  }
}

test "any other flag comes before “Out of order”, and the sheet still names the sizes" {
  var design = with_cell(Design { largest: :l }, :chest, :size(:l), "87")
  design = with_cell(design, :chest, :size(:s), "103.6")
  sizes = printed_sizes(knitting_sheet(design))
  expect sizes.map(it => it.verdict)
    == ["Same chest", "Motif doesn't fit", "Motif doesn't fit", "Same chest"]
  expect sizes[3].lines[1..3] == [
    "Its chest comes out the same as in size XS.",
    "Its chest comes out smaller than in size S and M.",
  ]
}

// What each size's part of the sheet says of its ribs.
fn printed_ribs(design: Design) -> List<List<Text>> {
  printed_sizes(knitting_sheet(design))
    .map(size => size.lines.filter(it => it.contains(" rib: ") or it.contains(" no room ")))
}

test "the sheet gives the depth of just the ribs that were chosen" {
  design = Design { smallest: :l, largest: :l }
  expect printed_ribs(design) == [[]]
  expect printed_ribs(with_ribs(design, Ribs { hem: 8 })) == [["Hem rib: 8.0 cm (24 rows)"]]
  expect printed_ribs(with_ribs(design, Ribs { cuff: 10.5 })) == [["Cuff rib: 10.7 cm (32 rows)"]]
  expect printed_ribs(with_ribs(Design { ..design, gauge: extreme_gauges[0] }, Ribs { hem: 1 }))
    == [["Hem rib: 0.7 cm (1 row)"]]
}

test "the sheet says which sizes have no room for a rib, and what they get" {
  cut = Cut { sleeve_length: :short, ribs: Ribs { hem: 15, cuff: 5 } }
  design = with_cell(Design { cut, smallest: :s, largest: :l }, :length, :size(:l), "39.5")
  expect printed_ribs(design) == [
    [
      "Hem rib: 15.0 cm (45 rows)",
      "Cuff rib: 4.7 cm (14 rows)",
      "This size has no room for a cuff rib of 5.0 cm, so it stops about 4 cm below the underarm.",
    ],
    ["Hem rib: 15.0 cm (45 rows)", "Cuff rib: 5.0 cm (15 rows)"],
    [
      "Hem rib: 12.0 cm (36 rows)",
      "Cuff rib: 5.0 cm (15 rows)",
      "This size has no room for a hem rib of 15.0 cm, so it stops at the underarm.",
    ],
  ]
}

test "the depth that any sheet gives a rib is what its printed rows come to" (
  choices: Choices,
  size: BodySize,
) {
  set_time_limit(120s)
  design = Design { ..choices.design(), smallest: size, largest: size }
  sheet = knitting_sheet(design)
  for (name, piece, chosen) in [
    ("Hem", "Front", design.cut.ribs.hem),
    ("Hem", "Back", design.cut.ribs.hem),
    ("Cuff", "Sleeve", design.cut.ribs.cuff),
  ] {
    said = sheet.lines().filter(it => it.starts_with("{name} rib: "))
    expect said.size == if chosen is none { 0 } else { 1 }
    asked = chosen else continue
    words = said[0].words().list()
    part =
      sheet.split_text("\n\n").list().first_where(it => it.starts_with("{size.label} {piece},"))
    rows = (part else "").lines().count(it => it.contains("1×1 rib"))
    row_height = 100.0 / F64(design.gauge.rows.units)
    expect words[4] == "({rows}"
    expect ((words[2].to_float() else 0.0) - F64(rows) * row_height).abs() < 0.0501

    // It's within half a row of what was asked for, or else the sheet says that it isn't.
    is_short = F64(asked.units) / 10.0 - F64(rows) * row_height > row_height / 2.0 - 0.000001
    expect sheet.contains("no room for a {name.lower_ascii()} rib") == is_short
  }
}
