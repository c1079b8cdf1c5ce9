// Spreads shaping evenly over rows.
import ./gauge { Count, Level }

// An edge that moves by `stitches` over `rows` rows, of which the first is `from`.
pub data Slope { from: Level, rows: Count, stitches: Count } where rows >= 1

// Shaping that's all done in one row, such as the bind-off at an underarm.
pub fn Slope.at_once(row: Int, stitches: Int) -> Slope { Slope { from: row, rows: 1, stitches } }

// Shaping from one row up to, but not including, another. It always gets at least one row.
pub fn Slope.between(from: Int, until: Int, stitches: Int) -> Slope {
  Slope { from, rows: max(until - from, 1), stitches }
}

// The first row after the slope.
pub fn Slope.until(self) -> Int { @from + @rows }

// How many of the stitches have been shaped once `row` is knitted.
pub fn Slope.done_by(self, row: Level) -> Int {
  claim never panics
  claim 0 <= result <= @stitches
  claim if row < @from { result == 0 }
  claim if row >= @from + @rows - 1 { result == @stitches }

  rows_knitted = (row - @from + 1).clamp(0, @rows)
  @stitches * rows_knitted / @rows
}

// Shaping never bunches up or stalls: any stretch of a slope's rows gets its fair share of the
// stitches, to within less than one.
pub proof fn is_spread_evenly(slope: Slope, earlier: Level, later: Level) {
  require slope.from - 1 <= earlier <= later < slope.from + slope.rows

  spec shaped = slope.done_by(later) - slope.done_by(earlier)
  claim (shaped * slope.rows - slope.stitches * (later - earlier)).abs() < slope.rows
}

// Whether one of these slopes has just the rows from `from` up to `until`, and has them to itself.
pub spec fn runs_alone(slopes: [Slope], from: Int, until: Int) -> Bool {
  any place, slope in slopes {
    slope.from == from and slope.until() == until and is_alone(slopes, place)
  }
}

pub spec fn is_alone(slopes: [Slope], place: Int) -> Bool {
  require 0 <= place < slopes.size

  every at, other in slopes {
    at == place or other.until() <= slopes[place].from or slopes[place].until() <= other.from
  }
}
