// The stitches of a chart that a pointer passes over.
import ./motif { max_height, max_width }

pub data Stitch { line: Int, column: Int }

// The straight run of stitches from one to another, with both of them included.
pub fn run_between(from: Stitch, to: Stitch) -> List<Stitch> {
  require 0 <= from.line < max_height and 0 <= from.column < max_width
  require 0 <= to.line < max_height and 0 <= to.column < max_width
  claim never panics

  // It's unbroken: each stitch touches the one before it, if only at a corner.
  claim result.first() == from and result.last() == to
  claim every at in 1..result.size {
    (result[at].line - result[at - 1].line).abs() <= 1
      and (result[at].column - result[at - 1].column).abs() <= 1
  }

  // It never goes past either end, so it stays on the chart.
  claim every stitch in result {
    min(from.line, to.line) <= stitch.line <= max(from.line, to.line)
      and min(from.column, to.column) <= stitch.column <= max(from.column, to.column)
  }

  (lines, columns) = (to.line - from.line, to.column - from.column)
  steps = max(lines.abs(), columns.abs())
  if steps == 0 { return [to] }
  proof moves_by_single_stitches(lines, steps)
  proof moves_by_single_stitches(columns, steps)
  List.filled_by(steps + 1, step => Stitch {
    line: from.line + share(lines, step, steps),
    column: from.column + share(columns, step, steps),
  })
}

// How much of a distance is covered after some of the steps, to the nearest stitch.
fn share(distance: Int, step: Int, steps: Int) -> Int {
  (2 * distance * step + steps).floor_div(2 * steps)
}

proof fn moves_by_single_stitches(distance: Int, steps: Int) {
  require 1 <= steps < max(max_width, max_height) and -steps <= distance <= steps
  claim every step in 0..=steps {
    min(0, distance) <= share(distance, step, steps) <= max(0, distance)
  }

  claim every step in 1..=steps {
    (share(distance, step, steps) - share(distance, step - 1, steps)).abs() <= 1
  }
}
