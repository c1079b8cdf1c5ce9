import ./rules/design { Design }
import ./rules/gauge { Gauge }
import ./rules/motif { Motif }
import ./rules/sizes { BodySize, Cut }

test "a small panel is written out in full" {
  pattern = Pattern {
    motif: Motif { picture: ["####", ".#.."] },
    placement: :yoke,
    spacing: 0,
    stripe: 0,
  }

  rows = [
    Row { reach: 8, gap: 0, zone: :rib, course: :rib },
    Row { reach: 9, gap: 0, zone: :body, course: :motif(0) },
    Row { reach: 12, gap: 0, zone: :body, course: :stripe },
    Row { reach: 9, gap: 2, zone: :armhole, course: :motif(0) },
    Row { reach: 7, gap: 3, zone: :armhole, course: :motif(1) },
  ]
  written = for_panel(Panel { rows, underarm: 3 }, pattern)
  expect written.map(it => "{it.row}|{it.knit}|{it.left}|{it.neck}|{it.needles}|{it.stitches}") == [
    "Start|Cast on 17 in A|||L8–R8|17",
    "1|1×1 rib in A|||L8–R8|17",
    "2|Chart line 1 from st 2|Inc 1||L9–R9|19",
    "3|Plain in C|Cast on 3||L12–R12|25",
    "4|Chart line 1 from st 2 and 1|Bind off 3|Bind off center 3|L9–L2, R2–R9|16",
    "5|Plain in B|Dec 2|Dec 1 each side|L7–L3, R3–R7|10",
    "End|Bind off the last 10|||L7–L3, R3–R7|10",
  ]
}

// Reads the words for an edge as a knitter would, and returns the stitches that they add.
fn stitches_added(words: Str) -> Int {
  count = words.words().list().filter_map(word => word.to_int()).first() else return 0
  sign = if words.starts_with("Inc") or words.starts_with("Cast on") { 1 } else { -1 }
  sign * count * if words.ends_with("each side") { 2 } else { 1 }
}

test "someone who follows the words has the stated count on every row, and ends with none" (
  cut: Cut,
  gauge: Gauge,
  size: BodySize,
  piece: Piece,
) {
  design = Design { cut, gauge }
  written = for_piece(Sweater(design, size), piece)
  var on_needles = stitches_added(written[0].knit)
  for line in written {
    on_needles += stitches_added(line.left) + stitches_added(line.neck) + stitches_added(line.right)
    expect on_needles == line.stitches
    expect line.left == line.right
  }

  expect on_needles + stitches_added(written[written.size - 1].knit) == 0
}
