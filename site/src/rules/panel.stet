// A knitted panel, row by row.
import ./gauge { Count, max_count }
import ./pattern { Course, Pattern }

// The part of a panel that a row is in. On a sleeve, `armhole` is the cap.
pub type Zone = rib | body | armhole | shoulder

// Needles count out from 0 at the center, and those on the left are negative. A row has a stitch
// on each needle from `gap` to `reach`, both ways. Only one side is stored, so a lopsided row can't
// be written down. `gap` is 0 until the neck divides the row.
pub data Row { reach: Count, gap: Count, zone: Zone, course: Course } where gap <= reach

// Neighboring needles that are in work, with both ends included.
pub data Span { first: Int, last: Int }

pub fn Span.size(self) -> Int { @last - @first + 1 }

// The needles in work, from left to right. The drawings and the instructions both come from these.
pub fn Row.spans(self) -> List<Span> {
  // Left and right mirror each other, needle for needle.
  claim every needle: Int {
    (any span in result { span.first <= needle <= span.last })
      == (any span in result { span.first <= -needle <= span.last })
  }

  // The count of stitches is the count of those needles.
  claim result.sum(span => span.last - span.first + 1) == @stitches()

  if @gap == 0 { return [Span { first: -@reach, last: @reach }] }
  [Span { first: -@reach, last: -@gap }, Span { first: @gap, last: @reach }]
}

pub fn Row.stitches(self) -> Int { 2 * @reach + 1 - @neck_opening() }

// How many needles in the middle of the row are out of work.
pub fn Row.neck_opening(self) -> Int {
  if @gap == 0 { 0 } else { 2 * @gap - 1 }
}

// `rows` begins with the cast-on, and the first `underarm` of them lie below the underarm.
pub data Panel { rows: List<Row>, underarm: Size } where 1 <= underarm <= rows.size <= max_count

pub fn Panel.last_row(self) -> Row { @rows[@rows.size - 1] }

// The last row below the underarm, where a panel is at its widest.
pub fn Panel.widest_row(self) -> Row { @rows[@underarm - 1] }

pub fn Panel.rows_in(self, zone: Zone) -> Int { @rows.count(row => row.zone == zone) }

pub fn Panel.divided_rows(self) -> Int { @rows.count(row => row.gap > 0) }

pub spec fn Panel.underarm_bind_off(self) -> Int {
  if @underarm < @rows.size { @widest_row().reach - @rows[@underarm].reach } else { 0 }
}

// The rows just below the underarm are the lines of the chart, from the first to the last.
pub spec fn Panel.has_chest_band(self, pattern: Pattern) -> Bool {
  opaque

  first = @underarm - pattern.motif.height()
  first >= 0 and every at in first..@underarm { @rows[at].course == :motif(at - first) }
}

// The first `rows` rows are knitted in rib, and no others are.
pub spec fn Panel.has_rib(self, rows: Int) -> Bool {
  opaque

  1 <= rows <= @underarm
    and @rows_in(:rib) == rows
    and every at, row in @rows { (row.course == :rib) == (at < rows) }
}

// No row thins to a single stitch or names a line that the chart lacks. The cast-on is in one
// piece, and a neck never closes again.
pub spec fn Panel.is_sound(self, pattern: Pattern) -> Bool {
  opaque

  (every row in @rows { row.gap < row.reach and pattern.has_line_for(row.course) })
    and @rows[0].gap == 0
    and every at in 1..@rows.size { @rows[at - 1].gap <= @rows[at].gap }
}
