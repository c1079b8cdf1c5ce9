// The top of a side seam, opened out flat.
import ../rules/design { Design }
import ../rules/panel { Panel }
import ../rules/sweater { Sweater }
import ./point { Point }
import ./strip { Frame, Scene, Strip, level_row, stitch_size }

const stitches_each_side = 19
const shape = 2.0

// The seam is at x = 0, where the last stitch of the front and the first of the back overlap. The
// middle of the chest's band of motif is at y = 0.
pub fn side_seam(design: Design, sweater: Sweater) -> Scene {
  stitch = stitch_size(design.gauge)
  width = F64(2 * stitches_each_side) * stitch.x
  middle = sweater.front.underarm - design.pattern.motif.height().ceil_div(2)
  to_seam = F64(sweater.front.widest_row().reach) * stitch.x
  front = rows_near(sweater.front, middle, -to_seam, stitch)
  back = rows_near(sweater.back, middle, to_seam, stitch)
  Scene {
    outside: front + back,
    frame: Frame { top: width / shape / 2.0, width, height: width / shape },
  }
}

// The rows on either side of `middle`, with the panel's center moved to `x`.
fn rows_near(panel: Panel, middle: Int, x: F64, stitch: Point) -> List<Strip> {
  var strips = List<Strip>()
  for at, row in panel.rows {
    y = F64(at - middle) * stitch.y
    if y.abs() < F64(stitches_each_side) * stitch.x { strips.append(level_row(row, y, stitch)) }
  }

  strips.map(it => Strip { ..it, corner: it.corner.plus(Point(x, 0.0)) })
}
