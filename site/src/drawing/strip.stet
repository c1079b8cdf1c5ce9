// What a drawing is made of: straight runs of stitches, and the frame that they're seen through.
import ../rules/gauge { Gauge }
import ../rules/panel { Panel, Row, Span }
import ../rules/pattern { Course }
import ./point { Point }

// `corner` is the bottom left of the first stitch, and `across` and `up` are a stitch's two sides.
pub data Strip { corner: Point, across: Point, up: Point, span: Span, course: Course }

// The opposite needles, on the other side of the center line.
pub fn Strip.mirrored(self) -> Strip {
  Strip {
    corner: @corner.plus(@across.times(F64(@span.size()))).mirrored(),
    across: @across.mirrored().times(-1.0),
    up: @up.mirrored(),
    span: Span { first: -@span.last, last: -@span.first },
    course: @course,
  }
}

// The width and the height of one stitch.
pub fn stitch_size(gauge: Gauge) -> Point {
  Point(1000.0 / F64(gauge.stitches.units), 1000.0 / F64(gauge.rows.units))
}

// A row that lies level and centered, with its foot at the height `y`.
pub fn level_row(row: Row, y: F64, stitch: Point) -> List<Strip> {
  row.spans().map(span => Strip {
    corner: Point((F64(span.first) - 0.5) * stitch.x, y),
    across: Point(stitch.x, 0.0),
    up: Point(0.0, stitch.y),
    span,
    course: row.course,
  })
}

// The part of the worktop that's in view. It's centered on x = 0.
pub data Frame { top: F64, width: F64, height: F64 }

// The smallest frame of this shape, which is its width over its height, that holds the points and
// their mirror images with a margin round them.
pub fn Frame.around(points: [Point], shape: F64, margin: F64) -> Frame {
  var (right, top, bottom) = (0.0, points[0].y, points[0].y)
  for point in points {
    (right, top, bottom) = (max(right, point.x), max(top, point.y), min(bottom, point.y))
  }

  height = max(top - bottom + 2.0 * margin, 2.0 * (right + margin) / shape)
  Frame { top: (top + bottom + height) / 2.0, width: height * shape, height }
}

// `inside` is what shows through a neck. Each list of strips is in the order to paint it, and
// `creases` are the seams and folds to shade.
pub data Scene {
  inside: List<Strip> = [],
  outside: List<Strip>,
  creases: List<List<Point>> = [],
  frame: Frame,
}
