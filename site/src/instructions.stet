// Writes out a panel row by row, for a machine that always shows the face of the fabric.
import fields
import ./rules/ledger { Ledger, Shaping }
import ./rules/motif { column_at }
import ./rules/panel { Panel, Row }
import ./rules/pattern { Pattern }

// `row` is the row's number, or "Start" for the cast-on and "End" for the last bind-off.
pub data Instruction {
  row: Text,
  knit: Text,
  left: Text = "",
  neck: Text = "",
  right: Text = "",
  needles: Text,
  stitches: Int,
}

pub Instruction is fields.Fields

pub const key = "Read each row from left to right, as seen from the face. Needles count out from 0 at the center, and the rib knits the even ones. Shape a row before you knit it."

pub fn Instruction.is_shaping(self) -> Bool {
  @row is "Start" | "End" or not (@left.is_empty() and @neck.is_empty())
}

pub fn for_panel(panel: Panel, pattern: Pattern) -> List<Instruction> {
  ledger = Ledger(panel)
  rows = List.filled_by(
    panel.rows.size,
    at => for_row(at + 1, panel.rows[at], ledger.shaping[at], pattern),
  )
  start = Instruction {
    row: "Start",
    knit: "Cast on {ledger.starting} in A",
    needles: needles(panel.rows[0]),
    stitches: ledger.starting,
  }

  end = Instruction {
    row: "End",
    knit: "Bind off the last {ledger.finishing}",
    needles: needles(panel.last_row()),
    stitches: ledger.finishing,
  }

  [start] + rows + [end]
}

fn for_row(number: Int, row: Row, shaping: Shaping, pattern: Pattern) -> Instruction {
  Instruction {
    row: "{number}",
    knit: knitting(row, pattern),
    left: edge(shaping.left),
    neck: neck(shaping),
    right: edge(shaping.right),
    needles: needles(row),
    stitches: row.stitches(),
  }
}

// One or two stitches can be moved over, and any more are bound off or cast on.
fn edge(change: Int) -> Text {
  if change == 0 { return "" }
  verb = if change < -2 {
    "Bind off"
  } else if change < 0 {
    "Dec"
  } else if change <= 2 {
    "Inc"
  } else {
    "Cast on"
  }

  "{verb} {change.abs()}"
}

fn neck(shaping: Shaping) -> Text {
  if shaping.center != 0 { return "Bind off center {-shaping.center}" }
  if shaping.left_neck == 0 { "" } else { "{edge(shaping.left_neck)} each side" }
}

fn knitting(row: Row, pattern: Pattern) -> Text {
  letter = pattern.yarn_at(row.course, 0).letter
  match row.course {
    :rib => "1×1 rib in {letter}"
    :motif(line) if pattern.motif.changes_yarn(line) => {
      columns = row.spans().map(span => "{column_at(pattern.motif.width(), span.first) + 1}")
      "Chart line {line + 1} from st {columns.join(" and ")}"
    }
    else => "Plain in {letter}"
  }
}

fn needles(row: Row) -> Text {
  row.spans().map(span => "{needle(span.first)}–{needle(span.last)}").join(", ")
}

fn needle(number: Int) -> Text {
  if number < 0 { "L{-number}" } else { "R{number}" }
}
