// A band of the motif where it crosses a side seam, opened out flat.
import ../rules/design { Design }
import ../rules/panel { Span }
import ../rules/sweater { Sweater }
import ./point { Point }
import ./strip { Frame, Scene, Strip, stitch_size }

const stitches_each_side = 19
const shape = 2.0

// The seam is at x = 0, where the last stitch of the front and the first of the back overlap.
pub fn side_seam(design: Design, sweater: Sweater) -> Scene {
  stitch = stitch_size(design.gauge)
  width = F64(2 * stitches_each_side) * stitch.x
  middle = design.pattern.motif.height() / 2
  rows_each_side = (width / shape / stitch.y / 2.0).to_int_clamped(0, 100) + 2
  reach = sweater.front.widest_row().reach
  front = Span { first: reach - stitches_each_side, last: reach }
  back = Span { first: 1 - reach, last: stitches_each_side - reach }
  var strips = List<Strip>()
  for level in middle - rows_each_side..=middle + rows_each_side {
    for (span, from) in [(front, -stitches_each_side), (back, 1)] {
      strips.push(Strip {
        corner: Point((F64(from) - 0.5) * stitch.x, F64(level - middle) * stitch.y),
        across: Point(stitch.x, 0.0),
        up: Point(0.0, stitch.y),
        span,
        course: design.pattern.course_at(level, -sweater.front.underarm),
      })
    }
  }

  Scene { outside: strips, frame: Frame { top: width / shape / 2.0, width, height: width / shape } }
}
