import ./rules/design { Design }
import ./rules/gauge { Gauge }
import ./rules/motif { Motif, Yarn }
import ./rules/panel { Span }
import ./rules/report { Report }
import ./rules/samples { Choices }
import ./rules/sizes { BodySize, Cut }

test "a small panel is written out in full" {
  pattern = Pattern {
    motif: Motif { picture: ["####", ".#.."] },
    placement: :yoke,
    spacing: 0,
    stripe: 0,
  }

  rows = [
    Row { reach: 8, gap: 0, zone: :rib, course: :rib },
    Row { reach: 9, gap: 0, zone: :body, course: :motif(0) },
    Row { reach: 12, gap: 0, zone: :body, course: :stripe },
    Row { reach: 9, gap: 2, zone: :armhole, course: :motif(0) },
    Row { reach: 7, gap: 3, zone: :armhole, course: :motif(1) },
  ]
  written = for_panel(Panel { rows, underarm: 3 }, pattern)
  expect written.map(it => "{it.row}|{it.knit}|{it.left}|{it.neck}|{it.needles}|{it.stitches}") == [
    "Start|Cast on 17 in A|||L8–R8|17",
    "1|1×1 rib in A|||L8–R8|17",
    "2|Chart line 1 from st 2|Inc 1||L9–R9|19",
    "3|Plain in C|Cast on 3||L12–R12|25",
    "4|Chart line 1 from st 2 and 1|Bind off 3|Bind off center 3|L9–L2, R2–R9|16",
    "5|Plain in B|Dec 2|Dec 1 each side|L7–L3, R3–R7|10",
    "End|Bind off the last 10|||L7–L3, R3–R7|10",
  ]
}

test "a row counts as shaping if its sides or its neck move" {
  plain = Instruction { row: "7", knit: "Plain in A", needles: "L3–R3", stitches: 7 }
  expect not plain.is_shaping()
  expect Instruction { ..plain, left: "Dec 1", right: "Dec 1" }.is_shaping()
  expect Instruction { ..plain, neck: "Dec 1 each side" }.is_shaping()
  expect Instruction { ..plain, row: "End" }.is_shaping()
}

// Reads the words for an edge as a knitter would, and returns the stitches that they add.
fn stitches_added(words: Str) -> Int {
  count = words.words().list().filter_map(word => word.to_int()).first() else return 0
  sign = if words.starts_with("Inc") or words.starts_with("Cast on") { 1 } else { -1 }
  sign * count * if words.ends_with("each side") { 2 } else { 1 }
}

test "someone who follows the words has the stated count on every row, and ends with none" (
  cut: Cut,
  gauge: Gauge,
  size: BodySize,
  piece: Piece,
) {
  design = Design { cut, gauge }
  written = for_piece(Sweater(design, size), piece)
  var on_needles = stitches_added(written[0].knit)
  for line in written {
    on_needles += stitches_added(line.left) + stitches_added(line.neck) + stitches_added(line.right)
    expect on_needles == line.stitches
    expect line.left == line.right
  }

  expect on_needles + stitches_added(written[written.size - 1].knit) == 0
}

fn number_in(words: Str) -> Int { words.to_int() else panic("{words} isn't a number") }

// Reads needles such as "L9–L2, R2–R9".
fn needles_named(words: Str) -> List<Span> {
  words.replace("L", "-").replace("R", "").split_text(", ").list().map(run => {
    (first, last) = run.cut_text("–")
    Span { first: number_in(first), last: number_in(last else "") }
  })
}

// Moves the edges as a line says, without looking at the needles that it lists.
fn shape(edit spans: List<Span>, line: Instruction) {
  spans[0].first -= stitches_added(line.left)
  spans[spans.size - 1].last += stitches_added(line.right)
  if line.neck.starts_with("Bind off center") {
    expect spans.size == 1
    whole = spans[0]
    each_side = (whole.size() + stitches_added(line.neck)) / 2
    spans = [
      Span { first: whole.first, last: whole.first + each_side - 1 },
      Span { first: whole.last - each_side + 1, last: whole.last },
    ]
  } else if not line.neck.is_empty() {
    spans[0].last += stitches_added(line.neck) / 2
    spans[1].first -= stitches_added(line.neck) / 2
  }
}

test "someone who follows the shaping is on the stated needles on every row" (
  choices: Choices,
  size: BodySize,
  piece: Piece,
) {
  written = for_piece(Sweater(choices.design(), size), piece)
  half = stitches_added(written[0].knit) / 2
  var spans: List<Span> = [Span { first: -half, last: half }]
  for line in written {
    shape(edit spans, line)
    expect spans == needles_named(line.needles)
  }
}

// Knits a row from its words and the chart alone, and returns each needle with its yarn's mark.
fn knit(line: Instruction, chart: [Text]) -> List<(Int, u8)> {
  words = line.knit.words().list()
  numbers = words.filter_map(word => word.to_int())
  var knitted = List<(Int, u8)>()
  for run, span in needles_named(line.needles) {
    var marks = Text(), at = 0
    if words[0] == "Chart" {
      (marks, at) = (chart[chart.size - numbers[0]], numbers[1 + run] - 1)
    } else {
      marks = Yarn.all.first_where(yarn => yarn.letter == words[words.size - 1])?.mark else ""
    }

    for needle in span.first..=span.last {
      knitted.push((needle, marks[at]))
      at = (at + 1) % marks.size
    }
  }

  knitted
}

test "someone who follows the chart centers it, and knits what's drawn" (
  choices: Choices,
  size: BodySize,
  piece: Piece,
) {
  set_time_limit(120s)
  design = choices.design()
  chart = design.pattern.motif.picture
  sweater = Sweater(design, size)
  written = for_piece(sweater, piece)
  for at, row in sweater.panel(piece).rows {
    knitted = knit(written[at + 1], chart)
    expect knitted.all(
      ((needle, mark)) => mark == design.pattern.yarn_at(row.course, needle).mark[0]
    )
    if row.course is :motif(line) and row.gap == 0 {
      expect knitted[knitted.size / 2].1 == chart[chart.size - 1 - line][choices.width / 2]
    }
  }
}

test "on a size that fits, the chart runs on unbroken across both side seams" (
  choices: Choices,
  size: BodySize,
) {
  set_time_limit(120s)
  design = choices.design()
  report = Report(design, size)
  if report.is_motif_cut { return }
  (front, back) = (for_piece(report.sweater, :front), for_piece(report.sweater, :back))
  chart = design.pattern.motif.picture
  for at in 1..=report.sweater.front.underarm {
    (front_row, back_row) = (knit(front[at], chart), knit(back[at], chart))

    // At each seam, two edge stitches show as one.
    expect front_row[front_row.size - 1].1 == back_row[0].1
    expect back_row[back_row.size - 1].1 == front_row[0].1
    round = (front_row[1..] + back_row[1..]).map(it => it.1)
    expect round == round[choices.width..] + round[..choices.width]
  }
}
