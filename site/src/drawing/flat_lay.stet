// A sewn-up sweater as it lies on the worktop. The origin is its center at the underarm.
import ../rules/design { Design }
import ../rules/panel { Panel }
import ../rules/sweater { Sweater }
import ./collar
import ./point { Point }
import ./sleeve_pose
import ./strip { Frame, Scene, Strip, level_row, stitch_size }

const picture_shape = 8.0 / 7.0

pub fn scene(design: Design, sweater: Sweater, shows_back: Bool) -> Scene {
  stitch = stitch_size(design.gauge)
  poses = sleeve_pose.poses(sweater, design.cut.sleeve, stitch)
  sleeve = sleeve_pose.strips(sweater.sleeve, poses, stitch)
  (front_band, back_band) = neckband(design, sweater)
  front = body(sweater.front, stitch) + front_band
  back = body(sweater.back, stitch) + back_band
  (near, far) = if shows_back { (back, front) } else { (front, back) }
  side = side_edge(sweater.front, stitch)
  fold = poses.map(pose => pose.fold)
  creases = [side, fold, poses[..sweater.sleeve.underarm].map(pose => pose.seam)]
  collar_top = Point(0.0, neck_top(design, sweater) + 0.7 * F64(design.cut.neckline.band))

  // A cuff's inner corner hangs below its fold. The margin has room for that unless the cuff is
  // wide.
  cuff = poses[0].seam.plus(Point(0.0, 35.0))
  Scene {
    inside: far.filter(it => it.corner.y > 0.0),
    outside: sleeve + sleeve.map(it => it.mirrored()) + near,
    creases: creases + creases.map(line => line.map(it => it.mirrored())),
    frame: Frame.around(side + fold + [collar_top, cuff], picture_shape, 45.0),
  }
}

fn body(panel: Panel, stitch: Point) -> List<Strip> {
  pulling = pulling_rows(panel)
  var strips = List<Strip>()
  for at, row in panel.rows {
    drawn = Point(stitch.x * pull_in(at, pulling), stitch.y)
    strips.append(level_row(row, F64(at - panel.underarm) * stitch.y, drawn))
  }

  strips
}

// Rib draws a hem in a little.
fn pull_in(row: Int, pulling: Int) -> F64 {
  1.0 - 0.045 * (1.5 - F64(row) / F64(pulling)).clamp(0.0, 0.8)
}

// The pull reaches half as far again as these rows. It has to end by the underarm, or the body
// would part from the sleeves.
fn pulling_rows(panel: Panel) -> Int { min(panel.rows_in(:rib), panel.underarm * 2 / 3) }

fn side_edge(panel: Panel, stitch: Point) -> List<Point> {
  pulling = pulling_rows(panel)
  List.filled_by(
    panel.rows.size,
    at => Point(
      F64(panel.rows[at].reach) * stitch.x * pull_in(at, pulling),
      F64(at - panel.underarm) * stitch.y,
    ),
  )
}

// The height of the side of the neck.
fn neck_top(design: Design, sweater: Sweater) -> F64 {
  stitch = stitch_size(design.gauge)
  saddle = if design.cut.sleeve == :raglan { sweater.sleeve.last_row().reach } else { 0 }
  F64(sweater.front.rows.size - sweater.front.underarm) * stitch.y + F64(saddle) * stitch.x
}

// The front and the back halves of the neckband.
fn neckband(design: Design, sweater: Sweater) -> (List<Strip>, List<Strip>) {
  (top, stitch) = (neck_top(design, sweater), stitch_size(design.gauge))
  front_edge = collar.neck_path(sweater.front, top, stitch)
  back_edge = collar.neck_path(sweater.back, top, stitch)
  rows = sweater.neckband.rows.size
  depth = F64(rows) * stitch.y
  stands_up = design.cut.neckline == :turtle
  front_rim = if stands_up {
    collar.arc(
      Point(0.86 * front_edge[front_edge.size - 1].x, top + 0.7 * depth),
      front_edge.size,
      14.0,
    )
  } else {
    collar.flat_rim(front_edge, depth)
  }

  back_rim =
    collar.arc(front_rim[front_rim.size - 1], back_edge.size, if stands_up { -3.0 } else { 10.0 })
  (collar.strips(front_edge, front_rim, rows), collar.strips(back_edge, back_rim, rows))
}
