// A panel's shape as a few counts and slopes, and the rows that those come to.
import ./panel { Panel, Row, Zone }
import ./pattern { Pattern }
import ./slope { Slope }

// `below` counts every row under the underarm, including the rib. The slopes count in levels, so
// their row 0 is the first of the armhole.
pub data Outline {
  cast_on_reach: Int,
  rib_rows: Int,
  below: Int,
  armhole_rows: Int = 0,
  shoulder_rows: Int = 0,
  widening: List<Slope> = [],
  narrowing: List<Slope> = [],
  neck: List<Slope> = [],
} where 1 <= rib_rows <= below and armhole_rows >= 0 and shoulder_rows >= 0

pub fn Outline.above(self) -> Int { @armhole_rows + @shoulder_rows }

pub fn Outline.knit(self, pattern: Pattern) -> Panel {
  rows = List.filled_by(@below + @above(), at => @row_at(at - @below, pattern))
  Panel { rows, underarm: @below }
}

fn Outline.row_at(self, level: Int, pattern: Pattern) -> Row {
  Row {
    reach: @cast_on_reach + done_by(@widening, level) - done_by(@narrowing, level),
    gap: done_by(@neck, level),
    zone: @zone_at(level),
    course: pattern.course_at(level, @rib_rows - @below),
  }
}

fn done_by(slopes: [Slope], level: Int) -> Int { slopes.sum(it => it.done_by(level)) }

fn Outline.zone_at(self, level: Int) -> Zone {
  if level < @rib_rows - @below { return :rib }
  if level < 0 { return :body }
  if level < @armhole_rows { :armhole } else { :shoulder }
}
