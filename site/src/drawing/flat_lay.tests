import ../rules/panel { Span }
import ../rules/ribs { Ribs }
import ../rules/samples { Choices, easy_design, extreme_gauges, with_any_figures, with_cell }
import ../rules/sizes { BodySize, Cut, Measure, SleeveStyle }
import ../rules/sweater { Piece }
import ./close_up
import ./flat_panel

test "each row of a cap is drawn from the edge of the body row that it's linked to" {
  style = each(SleeveStyle.set_in, SleeveStyle.raglan)
  sweater = Sweater(easy_design(Cut { sleeve: style }), :m)
  stitch = Point(5.0, 4.0)
  cap = sleeve_pose.poses(sweater, style, stitch)[sweater.sleeve.underarm..].map(pose => pose.seam)
  expect cap[0] == Point(260.0 - 25.0, 0.0)
  expect cap == side_edge(sweater.front, stitch)[sweater.front.underarm..][..cap.size]
}

test "a cap is drawn from the body's edge even when the hem reaches the underarm" {
  design = with_cell(easy_design(Cut { ribs: Ribs { hem: 15 } }), :length, :size(:m), "38")
  sweater = Sweater(design, :m)
  stitch = Point(5.0, 4.0)
  cap = sleeve_pose.poses(sweater, :raglan, stitch)[sweater.sleeve.underarm..].map(it => it.seam)
  expect sweater.front.rows_in(:body) == 0
  expect cap == side_edge(sweater.front, stitch)[sweater.front.underarm..][..cap.size]
}

test "the ribs are drawn as deep as they're knitted" {
  design = easy_design(Cut { ribs: Ribs { hem: 8, cuff: 4 } })
  sweater = Sweater(design, :m)
  hem = body(sweater.front, Point(5.0, 4.0)).filter(it => it.course == :rib)
  expect hem.size == 20 and hem[19].corner.y + hem[19].up.y - hem[0].corner.y == 80.0

  // Below the underarm, there's the hem and each of the cuffs.
  expect scene(design, sweater, false).outside.count(it => it.course == :rib and it.corner.y < 0.0)
    == 20 + 2 * 10
}

test "every stitch of the body is drawn" {
  front = Sweater(easy_design(Cut {}), :m).front
  expect body(front, Point(5.0, 4.0)).sum(it => it.span.size())
    == front.rows.sum(row => row.stitches())
}

test "the whole sweater is inside the frame" (
  cut: Cut,
  size: BodySize,
  is_coarse: Bool,
  shows_back: Bool,
  buyer_seed: u16?,
) {
  var design = easy_design(cut)
  if is_coarse { design.gauge = extreme_gauges[0] }
  if buyer_seed is some(seed) { design = with_any_figures(design, seed) }
  expect_framed(scene(design, Sweater(design, size), shows_back))
}

test "a wide cuff that hangs below the hem is inside the frame" {
  var design = easy_design(Cut { sleeve: :drop, body_length: :cropped })
  for (measure, text) in [(Measure.armhole, "35"), (:cuff, "70"), (:sleeve, "70")] {
    design = with_cell(design, measure, :size(:m), text)
  }

  expect_framed(scene(design, Sweater(design, :m), false))
}

fn expect_framed(lay: Scene) {
  for drawn in lay.inside + lay.outside {
    expect drawn.corner.x.abs() < lay.frame.width / 2.0
    expect lay.frame.top - lay.frame.height < drawn.corner.y < lay.frame.top
  }
}

// A canvas skips a shape whose place isn't a number, and says nothing.
fn expect_paintable(drawn: Scene) {
  strips = drawn.inside + drawn.outside
  expect not drawn.outside.is_empty() and drawn.frame.width > 0.0 and drawn.frame.height > 0.0
  expect strips.all(it => [it.corner, it.across, it.up].all(point => point.length().is_finite()))
}

test "every picture of any design can be laid out" (
  choices: Choices,
  size: BodySize,
  piece: Piece,
  shows_back: Bool,
) {
  set_time_limit(120s)
  design = choices.design()
  sweater = Sweater(design, size)
  expect_paintable(scene(design, sweater, shows_back))
  expect_paintable(close_up.side_seam(design, sweater))
  expect_paintable(flat_panel.scene(sweater.panel(piece), design.gauge))

  marks = flat_panel.shaping_marks(sweater.panel(piece), design.gauge)
  expect marks.all(mark => marks.has(mark.mirrored()))
}

test "the other sleeve shows the other half of its needles, still from left to right" {
  right = Strip {
    corner: Point(10.0, 0.0),
    across: Point(4.0, 3.0),
    up: Point(-3.0, 4.0),
    span: Span { first: -1, last: 0 },
    course: :plain,
  }

  expect right.mirrored() == Strip {
    corner: Point(-18.0, 6.0),
    across: Point(4.0, -3.0),
    up: Point(3.0, 4.0),
    span: Span { first: 0, last: 1 },
    course: :plain,
  }
}
