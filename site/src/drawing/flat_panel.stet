// One panel as it comes off the machine. The origin is the center of its cast-on.
import ../rules/gauge { Gauge }
import ../rules/ledger { Ledger }
import ../rules/panel { Panel }
import ./point { Point }
import ./strip { Frame, Scene, Strip, level_row, stitch_size }

pub fn scene(panel: Panel, gauge: Gauge) -> Scene {
  stitch = stitch_size(gauge)
  var strips = List<Strip>()
  for at, row in panel.rows { strips.append(level_row(row, F64(at) * stitch.y, stitch)) }

  far_corner = Point(F64(panel.widest_row().reach) * stitch.x, F64(panel.rows.size) * stitch.y)
  Scene { outside: strips, frame: Frame.around([Point(0.0, 0.0), far_corner], 0.8, 25.0) }
}

// A place just outside each edge that a row shapes.
pub fn shaping_marks(panel: Panel, gauge: Gauge) -> List<Point> {
  stitch = stitch_size(gauge)
  var marks = List<Point>()
  for at, shaping in Ledger(panel).shaping {
    (row, y) = (panel.rows[at], (F64(at) + 0.5) * stitch.y)
    if shaping.right != 0 { marks.push(Point(F64(row.reach + 1) * stitch.x, y)) }
    if shaping.right_neck != 0 or shaping.center != 0 {
      marks.push(Point(F64(row.gap - 1) * stitch.x, y))
    }
  }

  marks + marks.map(mark => mark.mirrored())
}
