// Lays a sleeve beside the body, folded along its center stitch.
import ../rules/sizes { SleeveStyle }
import ../rules/panel { Panel, Span }
import ../rules/sweater { Sweater }
import ./point { Point }
import ./strip { Strip }

// Where one row of the sleeve on the right lies. It runs from its seam out to the fold.
pub data Pose { seam: Point, fold: Point }

// How far the rows at the underarm are tilted from level, in degrees.
table tilt_at_underarm(style: SleeveStyle) -> F64 {
  :set_in => 40.0
  :raglan => 56.0
  :drop   => 76.0
}

const tilt_at_cuff = 20.0
const length_of_bend = 340.0

// A pose for each row, from the cuff up.
pub fn poses(sweater: Sweater, style: SleeveStyle, stitch: Point) -> List<Pose> {
  cap = cap_poses(sweater, style, stitch)
  shoulder_tip =
    Point(F64(sweater.motif.reach) * stitch.x, F64(sweater.front.rows_in(:armhole)) * stitch.y)
  arm_poses(sweater.sleeve, style, stitch, cap.first()?.fold else shoulder_tip) + cap
}

// Each row of the cap starts at the row of the armhole that it's linked to. They fan out, so that
// the crown stands upright.
fn cap_poses(sweater: Sweater, style: SleeveStyle, stitch: Point) -> List<Pose> {
  armhole = sweater.front.rows[sweater.front.underarm..]
  cap = sweater.sleeve.rows[sweater.sleeve.underarm..]
  List.filled_by(cap.size, level => {
    share = F64(level) / F64(cap.size - 1)
    tilt = tilt_at_underarm(style)
      + (90.0 - tilt_at_underarm(style)) * share * (0.4 + 0.6 * share * share)
    seam = Point(F64(armhole[level].reach) * stitch.x, F64(level) * stitch.y)
    Pose { seam, fold: seam.plus(Point.toward(tilt).times(F64(cap[level].reach) * stitch.x)) }
  })
}

// The arm bends down along its middle, so it's stretched at the fold and gathered at the seam.
fn arm_poses(sleeve: Panel, style: SleeveStyle, stitch: Point, top_of_fold: Point) -> List<Pose> {
  to_fold = F64(sleeve.widest_row().reach) * stitch.x / 2.0
  var middle = top_of_fold.minus(Point.toward(tilt_at_underarm(style)).times(to_fold))
  var found = List<Pose>()
  for row in reverse sleeve.rows[..sleeve.underarm] {
    unbent = max(1.0 - F64(found.size) * stitch.y / length_of_bend, 0.0)
    outward =
      Point.toward(tilt_at_cuff + (tilt_at_underarm(style) - tilt_at_cuff) * unbent * unbent.sqrt())
    middle = middle.minus(outward.turned_left().times(stitch.y))
    fold = middle.plus(outward.times(to_fold))
    found.push(Pose { seam: fold.minus(outward.times(F64(row.reach) * stitch.x)), fold })
  }

  found.reversed()
}

// The half of the sleeve that faces up. Each row is made tall enough to meet the next, which then
// hides whatever overlaps.
pub fn strips(sleeve: Panel, placed: [Pose], stitch: Point) -> List<Strip> {
  List.filled_by(placed.size, at => {
    (pose, next) = (placed[at], placed[min(at + 1, placed.size - 1)])
    outward = pose.fold.minus(pose.seam).unit()
    up = outward.turned_left()
    gap = max(next.fold.minus(pose.fold).dot(up), next.seam.minus(pose.seam).dot(up))
    Strip {
      corner: pose.seam.minus(outward.times(stitch.x / 2.0)),
      across: outward.times(stitch.x),
      up: up.times(max(gap, stitch.y)),
      span: Span { first: -sleeve.rows[at].reach, last: 0 },
      course: sleeve.rows[at].course,
    }
  })
}
