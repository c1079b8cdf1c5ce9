// Lays a sleeve beside the body, folded along its center stitch. Knitting gives, so its rows are
// stretched or gathered a little to keep the outline smooth.
import ../rules/panel { Panel, Row, Span }
import ../rules/sizes { SleeveStyle }
import ../rules/sweater { Sweater }
import ./point { Point }
import ./strip { Strip }

// Where one row of the sleeve on the right lies. It runs from its seam out to the fold.
pub data Pose { seam: Point, fold: Point }

// How far the rows are tilted from level, in degrees, at the underarm and at the cuff.
table tilts(style: SleeveStyle) -> (F64, F64) {
  :set_in => (30.0, 9.0)
  :raglan => (42.0, 8.0)
  :drop   => (64.0, 14.0)
}

const length_of_bend = 260.0

// A pose for each row, from the cuff up.
pub fn poses(sweater: Sweater, style: SleeveStyle, stitch: Point) -> List<Pose> {
  front = sweater.front
  armhole = List.filled_by(
    front.rows_in(:armhole),
    level => Point(F64(front.rows[front.underarm + level].reach) * stitch.x, F64(level) * stitch.y),
  )
  if style == :drop {
    return arm_poses(sweater.sleeve, style, stitch, armhole[armhole.size - 1])
  }

  cap = cap_poses(sweater.sleeve, style, stitch, armhole)
  arm_poses(sweater.sleeve, style, stitch, cap[0].fold) + cap
}

// Each row of the cap starts at the row of the armhole that it's linked to. They fan out along a
// curve, so that the crown stands upright.
fn cap_poses(sleeve: Panel, style: SleeveStyle, stitch: Point, armhole: [Point]) -> List<Pose> {
  cap = sleeve.rows[sleeve.underarm..]
  outward = Point.toward(tilts(style).0)
  foot = armhole[0].plus(outward.times(F64(cap[0].reach) * stitch.x))
  crown = armhole[cap.size - 1].plus(Point(0.0, F64(sleeve.last_row().reach) * stitch.x))
  bulge = foot.plus(outward.turned_left().times(0.4 * crown.minus(foot).length()))
  List.filled_by(cap.size, level => {
    share = F64(level) / F64(cap.size - 1)
    fold = foot.part_way(bulge, share).part_way(bulge.part_way(crown, share), share)
    Pose { seam: armhole[level], fold }
  })
}

// The arm bends down about a line that keeps its true length.
fn arm_poses(sleeve: Panel, style: SleeveStyle, stitch: Point, top_of_fold: Point) -> List<Pose> {
  arm = sleeve.rows[..sleeve.underarm].reversed()
  (top_tilt, cuff_tilt) = tilts(style)
  to_fold = 0.6 * F64(arm[0].reach) * stitch.x
  var spine = top_of_fold.minus(Point.toward(top_tilt).times(to_fold))
  var found = List<Pose>()
  for at in 0..arm.size {
    unbent = max(1.0 - F64(at) * stitch.y / length_of_bend, 0.0)
    outward = Point.toward(cuff_tilt + (top_tilt - cuff_tilt) * unbent * unbent.sqrt())
    spine = spine.minus(outward.turned_left().times(stitch.y))
    fold = spine.plus(outward.times(to_fold))
    found.push(Pose { seam: fold.minus(outward.times(average_reach(arm, at) * stitch.x)), fold })
  }

  found.reversed()
}

fn average_reach(rows: [Row], at: Int) -> F64 {
  nearby = rows[max(at - 6, 0)..min(at + 7, rows.size)]
  F64(nearby.sum(row => row.reach)) / F64(nearby.size)
}

// The half of the sleeve that faces up. Each row is made tall enough to meet the next, which then
// hides whatever overlaps.
pub fn strips(sleeve: Panel, placed: [Pose], stitch: Point) -> List<Strip> {
  List.filled_by(placed.size, at => {
    (pose, next) = (placed[at], placed[min(at + 1, placed.size - 1)])
    row = sleeve.rows[at]
    across = pose.fold.minus(pose.seam).times(1.0 / F64(row.reach))
    up = across.unit().turned_left()
    gap = max(next.fold.minus(pose.fold).dot(up), next.seam.minus(pose.seam).dot(up))
    Strip {
      corner: pose.seam.minus(across.times(0.5)),
      across,
      up: up.times(max(gap, stitch.y)),
      span: Span { first: -row.reach, last: 0 },
      course: row.course,
    }
  })
}
