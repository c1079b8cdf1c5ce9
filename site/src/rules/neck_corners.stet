// The corners that a tape passes through, on its way up one side of a neck.
import ./gauge { Count, Level, max_count }
import ./outline { done_by, total }
import ./slope { Slope }

// It's `gap` stitches out from the center, at the foot of the row at `level`.
pub data Corner { gap: Count, level: Level }

// The tape starts here, at the foot of the neck's first row.
pub fn center_of(neck: [Slope]) -> Corner {
  proved require not neck.is_empty()

  Corner { gap: 0, level: neck[0].from }
}

// There's a corner where each slope's last row begins.
pub fn all_corners(neck: [Slope]) -> List<Corner> {
  proved require is_neck(neck)
  claim never panics
  claim result.size == neck.size and leads_outward(result, neck)

  var corners = List<Corner>(), gap = 0
  for slope in neck {
    gap += slope.stitches
    corners.push(Corner { gap, level: slope.until() - 1 })
  }

  corners
}

// A tape that's pulled taut runs straight past each corner that juts in.
pub fn taut_corners(neck: [Slope]) -> List<Corner> {
  proved require is_neck(neck)
  claim never panics
  claim leads_outward(result, neck)

  var touched = List<Corner>()
  for at, corner in all_corners(neck) {
    from = touched.last() else center_of(neck)
    if not neck[at + 1..].any(later => corner.juts_in(from, end_of(later, neck))) {
      touched.push(corner)
    }
  }

  touched
}

// In a shallow neck, slopes can share a row, so this counts all that any of them has done by then.
fn end_of(slope: Slope, neck: [Slope]) -> Corner {
  proved require total(neck) <= max_count and 0 <= slope.from and slope.until() <= max_count

  Corner { gap: done_by(neck, slope.until() - 1), level: slope.until() - 1 }
}

// Whether the straight line between two other corners is flatter than the line up to this one.
fn Corner.juts_in(self, from: Corner, to: Corner) -> Bool {
  (to.level - from.level) * (@gap - from.gap) < (@level - from.level) * (to.gap - from.gap)
}

spec fn is_neck(neck: [Slope]) -> Bool {
  not neck.is_empty()
    and total(neck) <= max_count
    and every slope in neck { 0 <= slope.from and slope.until() <= max_count }
}

// Each corner ends a slope and is no nearer the center than the one before. The last has the neck's
// full width.
spec fn leads_outward(corners: [Corner], neck: [Slope]) -> Bool {
  1 <= corners.size <= neck.size
    and corners[corners.size - 1].gap == total(neck)
    and (every at in 1..corners.size { corners[at - 1].gap <= corners[at].gap })
    and every corner in corners {
      corner.gap <= total(neck) and any slope in neck { corner.level == slope.until() - 1 }
    }
}
