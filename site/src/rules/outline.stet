// A panel's shape as a few counts and slopes, and the rows that those come to.
import ./gauge { Count, Level, max_count }
import ./panel { Panel, Row, Zone }
import ./pattern { Pattern }
import ./slope { Slope }

// `below` counts every row under the underarm, including the rib. The slopes count in levels, so
// their row 0 is the first of the armhole.
pub data Outline {
  cast_on_reach: Count,
  rib_rows: Count,
  below: Count,
  armhole_rows: Count = 0,
  shoulder_rows: Count = 0,
  widening: List<Slope> = [],
  narrowing: List<Slope> = [],
  neck: List<Slope> = [],
} where 1 <= rib_rows <= below

// A panel widens between its rib and its underarm, and only narrows or divides above that. Its side
// edge never runs into the neck, or into the center. A neck opens on its first slope's first row.
pub spec fn Outline.is_knittable(self) -> Bool {
  opaque

  widest = @cast_on_reach + total(@widening)
  (every slope in @widening { @rib_rows - @below <= slope.from and slope.until() <= 0 })
    and (every slope in @narrowing { slope.from >= 0 })
    and (every slope in @neck {
      0 <= @neck[0].from <= slope.from and slope.until() <= @above()
    })
    and (@neck.is_empty() or @neck[0].done_by(@neck[0].from) > 0)
    and total(@narrowing) + total(@neck) < widest
    and @cast_on_reach > 0
    and widest <= max_count
    and @below + @above() <= max_count
}

pub spec fn total(slopes: [Slope]) -> Int { slopes.sum(it => it.stitches) }

pub fn Outline.above(self) -> Int { @armhole_rows + @shoulder_rows }

pub spec fn Outline.neck_rows(self) -> Int {
  if @neck.is_empty() { 0 } else { @above() - @neck[0].from }
}

pub spec fn Outline.underarm_bind_off(self) -> Int {
  opaque

  require @is_knittable()

  if @above() == 0 { 0 } else { done_by(@narrowing, 0) }
}

pub fn Outline.knit(self, pattern: Pattern) -> Panel {
  proved require @is_knittable()
  claim never panics
  claim result.rows.size == @below + @above() and result.underarm == @below
  claim result.is_sound(pattern)
  claim result.has_rib(@rib_rows)
  claim result.rows_in(:armhole) == @armhole_rows
  claim result.rows_in(:body) == @below - @rib_rows
  claim if pattern.motif.height() <= @below - @rib_rows { result.has_chest_band(pattern) }
  claim result.divided_rows() == @neck_rows()
  claim result.rows[0].reach == @cast_on_reach
  claim result.widest_row().reach == @cast_on_reach + total(@widening)
  claim result.widest_row().gap == 0
  claim result.underarm_bind_off() == @underarm_bind_off()
  claim result.last_row().gap == total(@neck)
  claim every at, row in result.rows {
    row.reach == @reach_at(at - @below)
      and row.gap == @gap_at(at - @below)
      and row.zone == @zone_at(at - @below)
      and row.course == pattern.course_at(at - @below, @rib_rows - @below)
  }

  rows = List.filled_by(@below + @above(), at => @row_at(at - @below, pattern))
  proof counts_a_run(rows, row => row.zone == :rib, 0, @rib_rows)
  proof counts_a_run(rows, row => row.zone == :body, @rib_rows, @below)
  proof counts_a_run(rows, row => row.zone == :armhole, @below, @below + @armhole_rows)
  proof counts_a_run(rows, row => row.gap > 0, rows.size - @neck_rows(), rows.size)
  prove every at in 1..rows.size { rows[at - 1].gap <= rows[at].gap } by {
    never_goes_back(@neck, at - @below)
  }

  Panel { rows, underarm: @below }
}

// Rows that lie together are counted by where they begin and end.
proof fn counts_a_run(rows: [Row], is_counted: fn(Row) -> Bool, from: Int, until: Int) {
  require 0 <= from <= until
  require every at, row in rows { is_counted(row) == (from <= at < until) }
  claim rows.count(is_counted) == rows.size.clamp(from, until) - from

  if rows.size > 0 { counts_a_run(rows[..rows.size - 1], is_counted, from, until) }
}

fn Outline.row_at(self, level: Level, pattern: Pattern) -> Row {
  proved require @is_knittable()
  claim never panics
  claim result.gap < result.reach

  Row {
    reach: @reach_at(level),
    gap: @gap_at(level),
    zone: @zone_at(level),
    course: pattern.course_at(level, @rib_rows - @below),
  }
}

pub fn Outline.reach_at(self, level: Level) -> Int {
  proved require @is_knittable()

  @cast_on_reach + done_by(@widening, level) - done_by(@narrowing, level)
}

fn Outline.gap_at(self, level: Level) -> Int {
  proved require @is_knittable()
  claim (result > 0) == (@neck.size > 0 and level >= @neck[0].from)

  done_by(@neck, level)
}

pub fn done_by(slopes: [Slope], level: Level) -> Int {
  proved require total(slopes) <= max_count
  claim never panics
  claim 0 <= result <= total(slopes)
  claim every slope in slopes { slope.done_by(level) <= result }
  claim if every slope in slopes { level < slope.from } { result == 0 }
  claim if every slope in slopes { level >= slope.until() - 1 } { result == total(slopes) }

  slopes.sum(it => it.done_by(level))
}

proof fn never_goes_back(slopes: [Slope], level: Level) {
  require total(slopes) <= max_count and level > -max_count
  claim done_by(slopes, level - 1) <= done_by(slopes, level)

  sum_le(slopes, it => it.done_by(level - 1), it => it.done_by(level))
}

fn Outline.zone_at(self, level: Int) -> Zone {
  if level < @rib_rows - @below { return :rib }
  if level < 0 { return :body }
  if level < @armhole_rows { :armhole } else { :shoulder }
}
