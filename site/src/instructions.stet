// Writes out a panel row by row, for a machine that always shows the face of the fabric.
import fields
import ./rules/ledger { Ledger, Shaping }
import ./rules/gauge { Level }
import ./rules/motif { Width, column_at }
import ./rules/panel { Panel, Row }
import ./rules/pattern { Pattern }
import ./rules/sweater { Piece, Sweater }

// `row` is the row's number, or "Start" for the cast-on and "End" for the last bind-off.
pub data Instruction {
  row: Text,
  knit: Text,
  left: Text = "",
  neck: Text = "",
  right: Text = "",
  needles: Text,
  stitches: Int,
}

pub Instruction is fields.Fields

pub const key = "Read each row from left to right, as seen from the face. Needles count out from 0 at the center, and the rib knits the even ones. Shape a row before you knit it."

pub fn Instruction.is_shaping(self) -> Bool {
  @row is "Start" | "End" or not (@left.is_empty() and @neck.is_empty())
}

pub fn for_piece(sweater: Sweater, piece: Piece) -> List<Instruction> {
  claim never panics
  claim terminates
  claim writes_out(result, sweater.panel(piece), sweater.pattern)

  for_panel(sweater.panel(piece), sweater.pattern)
}

fn for_panel(panel: Panel, pattern: Pattern) -> List<Instruction> {
  proved require panel.is_sound(pattern)
  claim never panics
  claim writes_out(result, panel, pattern)

  ledger = Ledger(panel)
  rows = List.filled_by(
    panel.rows.size,
    at => for_row(at + 1, panel.rows[at], ledger.shaping[at], pattern),
  )
  prove every at in 1..panel.rows.size {
    says_how_to_shape(rows[at], panel.rows[at - 1], panel.rows[at])
  } by {
    words_follow_edges(rows[at], ledger.shaping[at], panel.rows[at - 1], panel.rows[at])
  }

  start = Instruction {
    row: "Start",
    knit: "Cast on {ledger.starting} in A",
    needles: needles(panel.rows[0]),
    stitches: ledger.starting,
  }

  end = Instruction {
    row: "End",
    knit: "Bind off the last {ledger.finishing}",
    needles: needles(panel.last_row()),
    stitches: ledger.finishing,
  }

  [start] + rows + [end]
}

fn for_row(number: Int, row: Row, shaping: Shaping, pattern: Pattern) -> Instruction {
  proved require pattern.has_line_for(row.course) and row.reach > 0
  claim result.row == "{number}" and says_where(result, row)
  claim says_what_to_knit(result.knit, row, pattern)
  claim result.left == edge(shaping.left) and result.right == edge(shaping.right)
  claim result.neck == neck(shaping)

  Instruction {
    row: "{number}",
    knit: knitting(row, pattern),
    left: edge(shaping.left),
    neck: neck(shaping),
    right: edge(shaping.right),
    needles: needles(row),
    stitches: row.stitches(),
  }
}

// One or two stitches can be moved over, and any more are bound off or cast on.
fn edge(change: Int) -> Text {
  claim if change == 0 { result == "" }
  claim if change > 0 { result == "Inc {change}" or result == "Cast on {change}" }
  claim if change < 0 { result == "Dec {-change}" or result == "Bind off {-change}" }

  if change == 0 { return "" }
  verb = if change < -2 {
    "Bind off"
  } else if change < 0 {
    "Dec"
  } else if change <= 2 {
    "Inc"
  } else {
    "Cast on"
  }

  "{verb} {change.abs()}"
}

fn neck(shaping: Shaping) -> Text {
  if shaping.center != 0 { return "Bind off center {-shaping.center}" }
  if shaping.left_neck == 0 { "" } else { "{edge(shaping.left_neck)} each side" }
}

fn knitting(row: Row, pattern: Pattern) -> Text {
  proved require pattern.has_line_for(row.course)
  claim never panics
  claim says_what_to_knit(result, row, pattern)

  letter = pattern.yarn_at(row.course, 0).letter
  match row.course {
    :rib => "1×1 rib in {letter}"
    :motif(line) if pattern.motif.changes_yarn(line) => {
      columns = row.spans().map(span => "{column_at(pattern.motif.width(), span.first) + 1}")
      "Chart line {line + 1} from st {columns.join(" and ")}"
    }
    else => "Plain in {letter}"
  }
}

fn needles(row: Row) -> Text {
  row.spans().map(span => "{needle(span.first)}–{needle(span.last)}").join(", ")
}

fn needle(number: Int) -> Text {
  if number < 0 { "L{-number}" } else { "R{number}" }
}

// What the instructions are proved to say. None of this is run.
pub spec fn writes_out(lines: [Instruction], panel: Panel, pattern: Pattern) -> Bool {
  require panel.is_sound(pattern)

  lines.size == panel.rows.size + 2
    and lines[0].knit == "Cast on {panel.rows[0].stitches()} in A"
    and says_where(lines[0], panel.rows[0])
    and lines[lines.size - 1].knit == "Bind off the last {panel.last_row().stitches()}"
    and says_where(lines[lines.size - 1], panel.last_row())
    and every at, row in panel.rows {
      line = lines[at + 1]
      line.row == "{at + 1}"
        and says_what_to_knit(line.knit, row, pattern)
        and says_where(line, row)
        and says_how_to_shape(line, panel.rows[max(at - 1, 0)], row)
    }
}

// A line of the chart is named with the stitch to start each run of needles on. Any other row is
// all in the yarn that's named.
spec fn says_what_to_knit(words: Str, row: Row, pattern: Pattern) -> Bool {
  opaque

  require pattern.has_line_for(row.course)

  width = pattern.motif.width()
  left = starting_stitch(width, -row.reach)
  match row.course {
    :rib => words == "1×1 rib in A"
    :motif(line) if pattern.motif.changes_yarn(line) => if row.gap == 0 {
      words == "Chart line {line + 1} from st {left}"
    } else {
      words == "Chart line {line + 1} from st {left} and {starting_stitch(width, row.gap)}"
    }
    else => every needle: Level {
      words == "Plain in {pattern.yarn_at(row.course, needle).letter}"
    }
  }
}

// Someone who starts on this stitch, and goes round and round the chart from left to right, puts
// its middle on the center needle. They knit the same column on each needle as the drawing shows.
spec fn starting_stitch(width: Width, first: Level) -> Int {
  claim 1 <= result <= width
  claim (result - 1 - first).floor_mod(width) == width / 2
  claim every needle: Level {
    (result - 1 + needle - first).floor_mod(width) == column_at(width, needle)
  }

  (width / 2 + first).floor_mod(width) + 1
}

spec fn says_where(line: Instruction, row: Row) -> Bool {
  opaque

  line.stitches == row.stitches()
    and if row.gap == 0 {
      line.needles == "L{row.reach}–R{row.reach}"
    } else {
      line.needles == "L{row.reach}–L{row.gap}, R{row.gap}–R{row.reach}"
    }
}

// Both sides get the same words, and the neck's shaping is never listed as theirs.
spec fn says_how_to_shape(line: Instruction, below: Row, row: Row) -> Bool {
  opaque

  line.left == edge(row.reach - below.reach)
    and line.right == line.left
    and if row.gap == below.gap {
      line.neck == ""
    } else if below.gap == 0 {
      line.neck == "Bind off center {2 * row.gap - 1}"
    } else {
      line.neck == "{edge(below.gap - row.gap)} each side"
    }
}

proof fn words_follow_edges(line: Instruction, shaping: Shaping, below: Row, row: Row) {
  require shaping.leads(below.spans(), row.spans()) and below.gap <= row.gap
  require line.left == edge(shaping.left) and line.right == edge(shaping.right)
  require line.neck == neck(shaping)
  claim says_how_to_shape(line, below, row)
}
