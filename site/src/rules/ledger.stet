// Accounts for every stitch that a panel gains or loses.
import ./panel { Panel, Row, Span }

// The stitches that one row adds at each of its edges, or takes away if the number is negative.
// `center` is what's bound off in the middle, in the row where the neck opens.
pub data Shaping {
  left: Int = 0,
  left_neck: Int = 0,
  center: Int = 0,
  right_neck: Int = 0,
  right: Int = 0,
}

pub fn Shaping.increases(self) -> Int {
  max(@left, 0) + max(@left_neck, 0) + max(@center, 0) + max(@right_neck, 0) + max(@right, 0)
}

pub fn Shaping.decreases(self) -> Int {
  max(-@left, 0) + max(-@left_neck, 0) + max(-@center, 0) + max(-@right_neck, 0) + max(-@right, 0)
}

// Whether this shaping takes the needles that are in work on one row to those of the next. Each of
// its numbers has to move the edge that it's named for.
pub spec fn Shaping.leads(self, from: [Span], to: [Span]) -> Bool {
  inside = match (from, to) {
    ([_], [_]) => @left_neck == 0 and @center == 0 and @right_neck == 0
    ([_], [left, right]) =>
      @left_neck == 0 and @center == -(right.first - left.last - 1) and @right_neck == 0
    ([left, right], [_]) =>
      @left_neck == 0 and @center == right.first - left.last - 1 and @right_neck == 0
    ([was_left, was_right], [left, right]) => left.last == was_left.last + @left_neck
      and @center == 0
      and right.first == was_right.first - @right_neck
    else => return false
  }

  inside
    and to[0].first == from[0].first - @left
    and to[to.size - 1].last == from[from.size - 1].last + @right
}

pub fn shaping_between(below: Row, row: Row) -> Shaping {
  claim never panics
  claim result.left == result.right and result.left_neck == result.right_neck
  claim below.stitches() + result.increases() - result.decreases() == row.stitches()
  claim result.leads(below.spans(), row.spans())

  side = row.reach - below.reach
  if below.gap == 0 or row.gap == 0 {
    return Shaping { left: side, center: below.neck_opening() - row.neck_opening(), right: side }
  }

  neck = below.gap - row.gap
  Shaping { left: side, left_neck: neck, right_neck: neck, right: side }
}

// `shaping` has an entry for each row. `finishing` is what's on the needles after the last one.
pub type Ledger {
  pub readonly shaping: List<Shaping>,
  pub readonly starting: Int,
  pub readonly increases: Int,
  pub readonly decreases: Int,
  pub readonly finishing: Int,
}
  claim @starting + @increases - @decreases == @finishing
  // The totals are those of the shaping that the instructions list.
  claim @increases == @shaping.sum(row => row.increases())
  claim @decreases == @shaping.sum(row => row.decreases())
  claim every row in @shaping { row.left == row.right and row.left_neck == row.right_neck }

pub fn Ledger.new(panel: Panel) -> Ledger {
  claim never panics
  claim result.starting == panel.rows[0].stitches()
  claim result.finishing == panel.last_row().stitches()

  // Someone who follows the shaping never has a stitch too many or too few, on any row.
  claim result.shaping.size == panel.rows.size
  claim every at in 1..panel.rows.size {
    panel.rows[at - 1].stitches() + result.shaping[at].increases() - result.shaping[at].decreases()
      == panel.rows[at].stitches()
  }

  // Each change is listed at the edge where it happens, and the cast-on has none.
  claim result.shaping[0] == Shaping {}
  claim every at in 1..panel.rows.size {
    result.shaping[at].leads(panel.rows[at - 1].spans(), panel.rows[at].spans())
  }

  var shaping: List<Shaping> = [Shaping {}], added = 0, dropped = 0
  starting = panel.rows[0].stitches()
  for at in 1..panel.rows.size {
    invariant starting + added - dropped == panel.rows[at - 1].stitches()

    change = shaping_between(panel.rows[at - 1], panel.rows[at])
    added += change.increases()
    dropped += change.decreases()
    shaping.push(change)
  }

  Ledger {
    shaping,
    starting,
    increases: added,
    decreases: dropped,
    finishing: panel.last_row().stitches(),
  }
}
