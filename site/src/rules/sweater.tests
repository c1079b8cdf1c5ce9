import ../drawing/point { Point }
import ../drawing/strip { stitch_size }
import ./design { Tolerance }
import ./gauge { Gauge }
import ./ledger { Ledger }
import ./library
import ./motif { Motif, Width }
import ./samples { easy_design, extreme_gauges, with_any_figures, with_cell }
import ./sizes { Cut, Neckline, SleeveLength, SleeveStyle }

// Gives the rows, and then the starting stitches, increases, decreases and finishing stitches.
fn counts(panel: Panel) -> List<Int> {
  account = Ledger(panel)
  [panel.rows.size, account.starting, account.increases, account.decreases, account.finishing]
}

test "a raglan M has the counts that were worked out by hand" {
  sweater = Sweater(easy_design(Cut { sleeve: :raglan }), :m)

  // The body is 520 mm by 595, and ends in two stitches on each side of the neck.
  expect counts(sweater.front) == [149, 105, 0, 101, 4]
  expect counts(sweater.back) == [149, 105, 0, 101, 4]

  // The sleeve grows from 210 mm to 355 over 450, and narrows to 50 over 230.
  expect counts(sweater.sleeve) == [113 + 58, 43, 30, 62, 11]
}

test "a set-in cap and its crown together fill the armhole" {
  sweater = Sweater(easy_design(Cut { sleeve: :set_in }), :m)
  expect sweater.front.rows_in(:armhole) == 54

  // Half the crown is 9 stitches, or 45 mm, which is 11 rows.
  expect sweater.sleeve.last_row().stitches() == 19
  expect sweater.sleeve.rows_in(:armhole) == 54 - 11
}

test "a drop shoulder has a straight armhole and no cap" {
  sweater = Sweater(easy_design(Cut { sleeve: :drop }), :m)
  expect sweater.front.rows.all(row => row.zone == :shoulder or row.reach == 52)

  // The shoulder hangs over by 20 mm, so the sleeve is 430 long. It grows to twice 195.
  expect counts(sweater.sleeve) == [108, 43, 36, 0, 79]
}

test "a V-neck opens at the center stitch, and a crew neck at a flat bind-off" {
  (neckline, opening) = each((Neckline.v_neck, 1), (Neckline.crew, 11))
  front = Sweater(easy_design(Cut { neckline }), :m).front
  expect front.rows.first_where(row => row.gap > 0)?.neck_opening() == opening
}

test "a round neck keeps within a twelfth of an ellipse" {
  neckline = each(Neckline.crew, :scoop, :turtle)
  (width, depth) = each(("", ""), ("10", "5"), ("30", "5"), ("10", "35"), ("30", "35"))
  var design = Design { gauge: extreme_gauges[3], cut: Cut { neckline } }
  design =
    with_cell(with_cell(design, :neck_width, :size(:m), width), :neck_depth, :size(:m), depth)
  if depth == "35" { design = with_cell(design, :armhole, :size(:m), depth) }
  front = Sweater(design, :m).front
  gaps = front.rows.map(row => row.gap).filter(gap => gap > 0)
  for at, gap in gaps {
    across = F64(gap) / F64(front.last_row().gap)
    down = 1.0 - F64(at + 1) / F64(gaps.size)
    expect (Point(across, down).length() - 1.0).abs() < 1.0 / 12.0
  }
}

test "a set-in M has the hem, shoulder and cap that were worked out by hand" {
  sweater = Sweater(easy_design(Cut { sleeve: :set_in, neckline: :scoop }), :m)
  expect (sweater.front.rows_in(:rib), sweater.sleeve.rows_in(:rib)) == (15, 15)

  // The shoulder goes from needle 40 to 21 in eight rows, and the finish is a ninth step.
  expect sweater.front.rows.filter(row => row.zone == :shoulder).map(row => row.reach)
    == [38, 36, 34, 32, 30, 28, 26, 24]

  // After the underarm the cap loses 22 stitches a side, and 5 of those in each end's 7 rows.
  cap = sweater.sleeve.rows[sweater.sleeve.underarm..].map(row => row.reach)
  expect [cap[0], cap[6], cap[35], cap[42]] == [31, 26, 14, 9]
}

test "each length of sleeve has its own depth of cuff" {
  rows = SleeveLength.all.map(
    sleeve_length => Sweater(easy_design(Cut { sleeve_length }), :m).sleeve.rows_in(:rib)
  )
  expect rows == [6, 11, 15]
}

test "a crew neckband is about as long as a real one" {
  sweater = Sweater(easy_design(Cut { sleeve: SleeveStyle.all[each(0..3)] }), :m)
  expect 420 <= 5 * (sweater.neckband.last_row().stitches() - 1) <= 500
}

// Lays a tape along one half of a panel's neck edge, from the center up. It's pulled taut round
// the corners of the steps, so it knows nothing of the slopes that they were drafted from.
fn taped_neck(panel: Panel, stitch: Point) -> F64 {
  gaps = panel.rows.map(row => row.gap).filter(gap => gap > 0)
  corners = List.filled_by(gaps.size, at => Point(F64(gaps[at]) * stitch.x, F64(at) * stitch.y))
  var place = Point(0.0, 0.0), length = 0.0
  while corners.filter(it => it.x > place.x).min_by(it => it.minus(place).unit().y) is some(next) {
    length += next.minus(place).length()
    place = next
  }

  length + F64(gaps.size) * stitch.y - place.y
}

fn expect_neckband_fits(design: Design, size: BodySize) {
  sweater = Sweater(design, size)
  stitch = stitch_size(design.gauge)
  crown = if design.cut.sleeve == :raglan { sweater.sleeve.last_row().stitches() - 1 } else { 0 }
  edge = 2.0 * (taped_neck(sweater.front, stitch) + taped_neck(sweater.back, stitch))
    + 2.0 * F64(crown) * stitch.x
  band = F64(sweater.neckband.last_row().stitches() - 1) * stitch.x

  // A band that's as long as its edge would flare.
  expect band < edge

  // It's a twentieth shorter, to the nearest stitch on each side, and a little for rounding
  // lengths.
  expect (band - 0.95 * edge).abs() <= stitch.x + 4.0
}

test "a double-knit turtleneck isn't pinched" {
  design = Design { cut: Cut { neckline: :turtle, sleeve: :set_in } }

  // The tape makes its edge 437 mm, and 95% of that is 91 stitches, which the seam adds one to.
  expect Sweater(design, :m).neckband.last_row().stitches() is 91 | 93
}

test "every neckband is a twentieth shorter than the edge that it's linked to" {
  set_time_limit(120s)
  gauges = extreme_gauges + library.gauges.map(it => it.value)
  gauge = gauges[each(0..10)]
  for neckline in Neckline.all {
    for sleeve in SleeveStyle.all {
      for size in [BodySize.xs, :m, :xxxl] {
        expect_neckband_fits(Design { gauge, cut: Cut { neckline, sleeve } }, size)
      }
    }
  }
}

test "the neckband of any cut, gauge and size is a twentieth shorter than its edge" (
  cut: Cut,
  gauge: Gauge,
  size: BodySize,
) {
  expect_neckband_fits(Design { cut, gauge }, size)
}

// The edges are in millimeters, and were worked out from the size chart as the straight lines of
// each neck, with no rounding to stitches or rows.
test "a set-in M's neckband is within two stitches of what geometry gives" {
  (neckline, edge, rows) =
    each((Neckline.crew, 467, 6), (:scoop, 638, 5), (:v_neck, 595, 6), (:turtle, 439, 23))
  band = Sweater(easy_design(Cut { neckline, sleeve: :set_in }), :m).neckband
  expect (5 * (band.last_row().stitches() - 1) - edge * 19 / 20).abs() <= 2 * 5
  expect band.rows.size == rows and band.rows.all(row => row.course == :rib)
}

fn expect_knittable(design: Design, size: BodySize) {
  sweater = Sweater(design, size)
  (front, back, sleeve) = (sweater.front, sweater.back, sweater.sleeve)

  // No piece thins to a single stitch, and no rib is shaped.
  for piece in Piece.all {
    rows = sweater.panel(piece).rows
    expect rows.all(row => row.reach > row.gap)
    expect rows.all(row => row.zone != :rib or row == rows[0])
  }

  // Edges that are linked together have as many stitches as each other.
  expect front.rows.map(row => row.reach) == back.rows.map(row => row.reach)
  expect front.last_row().spans() == back.last_row().spans()
  expect underarm_bind_off(front) == underarm_bind_off(sleeve)

  // The body keeps the width that the motif was fitted to.
  expect front.rows[..front.underarm].all(row => row.reach == sweater.repeat_fit.reach)
}

fn underarm_bind_off(panel: Panel) -> Int {
  first = panel.rows.get(panel.underarm) else return 0
  panel.widest_row().reach - first.reach
}

test "any design can be knitted and sewn up" (
  cut: Cut,
  gauge: Gauge,
  width: Width,
  tolerance: Tolerance,
  size: BodySize,
) {
  var design = Design { cut, gauge, tolerance }
  design.pattern.motif = Motif { picture: ["#" + ".".repeat(width - 1)] }
  expect_knittable(design, size)
}

test "the most cramped and the roomiest designs can be knitted and sewn up, at the extreme gauges" {
  var design = Design { gauge: extreme_gauges[each(0..4)], tolerance: 10 }
  design.pattern.motif = Motif { picture: ["#" + ".".repeat(23)] }
  for sleeve in SleeveStyle.all {
    for neckline in Neckline.all {
      design.cut = Cut {
        fit: :close,
        neckline,
        sleeve,
        sleeve_length: :short,
        body_length: :cropped,
      }

      expect_knittable(design, :xs)
      design.cut.fit = :oversized
      expect_knittable(design, :xxxl)
    }
  }
}

test "any buyer's figures that don't clash can be knitted and sewn up" (
  cut: Cut,
  gauge: Gauge,
  seed: u16,
) {
  set_time_limit(120s)
  design = with_any_figures(Design { cut, gauge }, seed)
  for size in BodySize.all { expect_knittable(design, size) }
}

test "a neckband fits the edge of any buyer's neck" (cut: Cut, gauge: Gauge, seed: u16) {
  set_time_limit(120s)
  design = with_any_figures(Design { cut, gauge }, seed)
  for size in BodySize.all { expect_neckband_fits(design, size) }
}

test "a neckband fits a narrow neck in a coarse yarn, whose slopes bend both ways" {
  (gauge, sleeve, depth) = each(
    (Gauge { stitches: 13.4, rows: 14.5 }, SleeveStyle.set_in, "6.7"),
    (Gauge { stitches: 19.1, rows: 14.3 }, SleeveStyle.raglan, "5.5"),
  )
  design = with_cell(Design { gauge, cut: Cut { sleeve } }, :neck_width, :size(:m), "10")
  expect_neckband_fits(with_cell(design, :neck_depth, :size(:m), depth), :m)
}
