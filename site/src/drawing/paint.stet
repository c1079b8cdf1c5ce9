// Paints strips of stitches on a canvas.
import browser
import colors { Color }
import math { tau }
import ../rules/design { Design }
import ../rules/pattern { Course }
import ./point { Point }
import ./strip { Frame, Scene, Strip, stitch_size }

type Pen = CanvasRenderingContext2D

// Makes a canvas that's off the page, and whose pen works in the frame's millimeters.
fn new_sheet(frame: Frame, width: Int) -> Pen {
  scale = F64(width) / frame.width
  pen = new_pen(width, (frame.height * scale).round().to_int_clamped(1, 8000))
  pen.set_transform(scale, 0, 0, -scale, F64(width) / 2.0, frame.top * scale)
  pen
}

fn new_pen(width: Int, height: Int) -> Pen {
  canvas = document.create_element("canvas")
  canvas.width = width
  canvas.height = height
  canvas.get_context("2d") else panic("this browser can't draw")
}

pub fn sheet(design: Design, scene: Scene, width: Int) -> HTMLCanvasElement {
  pen = new_sheet(scene.frame, width)
  scale = F64(width) / scene.frame.width
  paint_strips(pen, design, scene.inside, scale)

  // From here, shadows fall only on what's already knitted.
  pen.global_composite_operation = :source_atop
  pen.fill_style = "rgb(25 12 0 / 0.36)"
  pen.fill_rect(-scene.frame.width / 2.0, scene.frame.top, scene.frame.width, -scene.frame.height)
  pen.global_composite_operation = :source_over
  paint_strips(pen, design, scene.outside, scale)
  pen.global_composite_operation = :source_atop
  for crease in scene.creases { shade(pen, crease) }
  pen.canvas
}

// Faint strokes of several widths add up to a soft shadow.
fn shade(pen: Pen, line: [Point]) {
  pen.begin_path()
  for point in line { pen.line_to(point.x, point.y) }
  pen.line_join = :round
  pen.line_cap = :round
  pen.stroke_style = "rgb(25 12 0 / 0.026)"
  for width in [64, 48, 34, 22, 12, 6, 3, 2] {
    pen.line_width = width
    pen.stroke()
  }
}

// A sweater can have half a million stitches, so each strip is filled at once from a tile.
// `scale` is the pixels in a millimeter.
fn paint_strips(pen: Pen, design: Design, strips: [Strip], scale: F64) {
  on_sheet = stitch_size(design.gauge).x * scale
  pixels = 2 * on_sheet.ceil().to_int_clamped(2, 48)
  var tiles = Map<Course, CanvasPattern>()
  for run in strips {
    if not tiles.has(run.course) { tiles[run.course] = tile(design, run.course, pixels) }
    (across, up) = (run.across.times(1.0 / F64(pixels)), run.up.times(1.0 / F64(pixels)))
    origin = run.corner.minus(run.across.times(F64(run.span.first))).minus(run.up)
    pen.save()
    pen.transform(across.x, across.y, up.x, up.y, origin.x, origin.y)
    pen.fill_style = tiles[run.course]
    pen.fill_rect(run.span.first * pixels, pixels / 2, run.span.size() * pixels, 7 * pixels / 4)
    pen.restore()
  }
}

// One repeat of a course, from needle 0. The stitches are on the middle of three rows, since each
// one's tip hangs into the row below.
fn tile(design: Design, course: Course, pixels: Int) -> CanvasPattern {
  width = design.pattern.motif.width()
  pen = new_pen(width * pixels, 3 * pixels)

  // Small stitches are shaded faintly, or they would shimmer against the screen's pixels.
  relief = min(F64(pixels) / 28.0, 1.0)
  for needle in 0..width {
    pen.set_transform(pixels, 0, 0, pixels, needle * pixels, pixels)
    color = design.colors.color_of(design.pattern.yarn_at(course, needle))
    if course == :rib and needle % 2 == 1 {
      paint_purl(pen, color)
    } else {
      paint_knit(pen, color, relief)
    }
  }

  pen.create_pattern(pen.canvas, "repeat") else panic("a tile is never empty")
}

// A V of two plump legs, on a chevron of shadow.
fn paint_knit(pen: Pen, color: Color, relief: F64) {
  pen.fill_style = tinted(color, -0.2 * relief)
  pen.begin_path()
  for (x, y) in [(0.0, 1.2), (0.0, 0.0), (0.5, -0.45), (1.0, 0.0), (1.0, 1.2)] { pen.line_to(x, y) }
  pen.fill()
  for (x, lean) in [(0.255, 0.3), (0.745, -0.3)] {
    paint_oval(pen, Point(x, 0.32), Point(0.2, 0.74), lean, tinted(color, 0.0))
    paint_oval(pen, Point(x, 0.36), Point(0.1, 0.46), lean, tinted(color, 0.08 * relief))
  }
}

// A bump that's sunk between two ribs.
fn paint_purl(pen: Pen, color: Color) {
  pen.fill_style = tinted(color, -0.2)
  pen.fill_rect(0, -0.2, 1, 1.4)
  paint_oval(pen, Point(0.5, 0.3), Point(0.5, 0.34), 0.0, tinted(color, -0.08))
}

fn paint_oval(pen: Pen, center: Point, radii: Point, lean: F64, fill: Str) {
  pen.fill_style = fill
  pen.save()
  pen.translate(center.x, center.y)
  pen.rotate(lean)
  pen.scale(radii.x, radii.y)
  pen.begin_path()
  pen.arc(0, 0, 1, 0, tau)
  pen.fill()
  pen.restore()
}

// Lightens a color by this share, or darkens it if that's negative. A shadow keeps the yarn's
// strength of color, since wool never looks gray in its folds.
fn tinted(color: Color, share: F64) -> Text {
  (lightness, a, b) = color.to_oklab()
  "{colors.oklab((lightness + share * (0.55 + 0.45 * lightness)).clamp(0.0, 1.0), a, b)}"
}
