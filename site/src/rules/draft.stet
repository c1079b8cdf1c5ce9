// Drafts the outline of each panel from the measurements that are intended.
import ./figures { Figures }
import ./gauge { Count, Gauge, Length }
import ./neck_corners { all_corners, center_of, taut_corners }
import ./outline { Outline, done_by, total }
import ./sizes { BodySize, Cut, Measure }
import ./slope { Slope, runs_alone }

// These are in millimeters.
const underarm_width = 25
const back_neck_depth = 20

// `reach` is that of the body, which the motif has had a say in.
pub type Draft {
  pub readonly gauge: Gauge,
  pub readonly cut: Cut,
  pub readonly figures: Figures,
  pub readonly reach: Count,
}
  claim @figures.agree(@cut, @gauge.width_of(4 * @reach))

pub fn Draft.new(gauge: Gauge, cut: Cut, figures: Figures, reach: Count) -> Draft {
  proved require figures.agree(cut, gauge.width_of(4 * reach))

  Draft { gauge, cut, figures, reach }
}

fn Draft.intended(self, measure: Measure) -> Length { @figures.of(measure) }
fn Draft.reach_for(self, measure: Measure) -> Count { @gauge.reach_for(@intended(measure)) }
fn Draft.rows_for(self, measure: Measure) -> Count { @gauge.rows_in(@intended(measure)) }

pub fn Draft.back(self) -> Outline {
  claim never panics
  claim result.is_knittable() and @has_neck(result)
  claim result == Outline { ..@body(), neck: result.neck } and @is_body(result)

  body = @body()
  Outline { ..body, neck: @round_neck(body.above(), @gauge.rows_in(back_neck_depth)) }
}

pub fn Draft.front(self) -> Outline {
  claim never panics
  claim result.is_knittable() and @has_neck(result)
  claim result == Outline { ..@body(), neck: result.neck } and @is_body(result)
  claim result.neck_rows() == @gauge.rows_in(@intended(:neck_depth) - @saddle())
  claim if @cut.neckline == :v_neck {
    runs_alone(result.neck, result.neck[0].from + 1, result.above() - result.neck_rows() / 10)
      and done_by(result.neck, result.neck[0].from) == 1
      and done_by(result.neck, result.above() - 1 - result.neck_rows() / 10) == total(result.neck)
  }

  body = @body()
  rows = @gauge.rows_in(@intended(:neck_depth) - @saddle())
  neck = if @cut.neckline == :v_neck {
    @v_neck(body.above(), rows)
  } else {
    @round_neck(body.above(), rows)
  }

  Outline { ..body, neck }
}

// The neck opens above the underarm, and has its full width by the last row.
spec fn Draft.has_neck(self, panel: Outline) -> Bool {
  total(panel.neck) == @reach_for(:neck_width)
    and 1 <= panel.neck.size <= 4
    and (every slope in panel.neck { 0 <= slope.from and slope.until() <= panel.above() })
    and panel.above() <= @gauge.rows_in(400)
}

// What nearness.stet, evenness.stet and the seams rely on, in both the front and the back.
spec fn Draft.is_body(self, panel: Outline) -> Bool {
  panel.is_knittable()
    and panel.cast_on_reach == @reach
    and panel.widening.is_empty()
    and panel.below + panel.above() == @gauge.rows_in(@intended(:length) - @saddle())
    and panel.rib_rows == min(@gauge.rows_in(@cut.rib_depth(:hem)), panel.below)
    and panel.armhole_rows == @rows_for(:armhole)
    and (panel.shoulder_rows == 0) == (@cut.sleeve == :raglan)
    and panel.underarm_bind_off() == @underarm()
    and panel.reach_at(panel.armhole_rows - 1) == @shoulder_reach()
    and if @cut.sleeve == :raglan {
      runs_alone(panel.narrowing, 1, panel.armhole_rows)
    } else {
      runs_alone(panel.narrowing, 1, panel.armhole_rows / 3)
        and runs_alone(panel.narrowing, panel.armhole_rows, panel.above())
        and panel.reach_at(panel.armhole_rows / 3 - 1) == @shoulder_reach()
    }
}

// What the front and the back share, which is everything but the neck.
fn Draft.body(self) -> Outline {
  claim never panics
  claim result.is_knittable() and @is_body(result)
  claim total(result.narrowing) + @reach_for(:neck_width) < @reach

  armhole_rows = @rows_for(:armhole)
  shoulder_rows = if @cut.sleeve == :raglan { 0 } else { @gauge.rows_in(@cut.sleeve.rise) }
  below = @gauge.rows_in(@intended(:length) - @saddle()) - armhole_rows - shoulder_rows
  Outline {
    cast_on_reach: @reach,
    // A rib is never shaped, so on a short body a deep hem stops at the underarm.
    rib_rows: min(@gauge.rows_in(@cut.rib_depth(:hem)), below),
    below,
    armhole_rows,
    shoulder_rows,
    narrowing: @armhole(armhole_rows) + [@shoulder(armhole_rows, shoulder_rows)],
  }
}

// The top of a raglan sleeve lies over the shoulder, so half of it adds to the body's height.
pub fn Draft.saddle(self) -> Int {
  claim never panics
  claim 0 <= result <= 30

  if @cut.sleeve == :raglan { @gauge.width_of(@crown_reach()) } else { 0 }
}

// The stitches that the body and the sleeve each bind off at an underarm.
fn Draft.underarm(self) -> Int {
  claim never panics
  claim 0 <= result <= @reach - @shoulder_reach()

  min(@gauge.reach_for(2 * underarm_width), (@reach - @shoulder_reach()).ceil_div(2))
}

// The body's reach at the top of the armhole. A raglan ends in two stitches beside the neck.
fn Draft.shoulder_reach(self) -> Int {
  claim never panics
  claim @reach_for(:neck_width) < result <= @reach
  claim if @cut.sleeve == :set_in { result == @reach_for(:shoulders) }

  match @cut.sleeve {
    :set_in => @reach_for(:shoulders)
    :raglan => @reach_for(:neck_width) + 1
    :drop => @reach
  }
}

// A raglan slopes all the way up, and a set-in armhole curves in over its first third.
fn Draft.armhole(self, rows: Int) -> List<Slope> {
  until = if @cut.sleeve == :raglan { rows } else { rows / 3 }
  [Slope.at_once(0, @underarm()), Slope.between(1, until, @reach - @underarm() - @shoulder_reach())]
}

// The shoulder is bound off in even steps, and the last of those is left for the finish.
fn Draft.shoulder(self, from: Int, rows: Int) -> Slope {
  stitches = @shoulder_reach() - @reach_for(:neck_width)
  Slope.between(from, from + rows, stitches * rows / (rows + 1))
}

// A flat center and three ever steeper slopes come close to a quarter of an ellipse.
fn Draft.round_neck(self, top: Int, rows: Int) -> List<Slope> {
  proved require 3 <= rows <= top <= 999
  claim never panics
  claim total(result) == @reach_for(:neck_width)
  claim every slope in result { top - rows <= slope.from and slope.until() <= top }
  claim result[0].from == top - rows and result[0].done_by(top - rows) > 0

  gap = @reach_for(:neck_width)
  (flat, quarter) = (gap * 2 / 5, gap / 4)
  from = top - rows
  (first_bend, second_bend) = (from + 1 + rows / 6, from + 1 + rows * 2 / 5)
  [
    Slope.at_once(from, flat),
    Slope.between(from + 1, first_bend, quarter),
    Slope.between(first_bend, second_bend, quarter),
    Slope.between(second_bend, top - rows / 5, gap - flat - 2 * quarter),
  ]
}

fn Draft.v_neck(self, top: Int, rows: Int) -> List<Slope> {
  proved require 3 <= rows <= top <= 999
  claim never panics
  claim total(result) == @reach_for(:neck_width)
  claim every slope in result { top - rows <= slope.from and slope.until() <= top }
  claim result[0].from == top - rows and result[0].done_by(top - rows) > 0

  from = top - rows
  [Slope.at_once(from, 1), Slope.between(from + 1, top - rows / 10, @reach_for(:neck_width) - 1)]
}

pub fn Draft.sleeve(self) -> Outline {
  claim never panics
  claim result.is_knittable()
  claim result.below == @rows_for(:sleeve) and result.above() == @cap_rows()
  claim result.cast_on_reach == @reach_for(:cuff)
  claim result.cast_on_reach + total(result.widening) == @reach_for(:upper_arm)
  claim result.underarm_bind_off() == @underarm()
  claim if @cut.sleeve != :drop { result.reach_at(result.above() - 1) == @crown_reach() }
  claim runs_alone(
    result.widening,
    result.rib_rows - result.below,
    -((result.below - result.rib_rows) / 10),
  )
  claim result.widening.size == 1
  claim result.rib_rows == @gauge.rows_in(@figures.cuff_rib)
  claim result.narrowing == @cap()

  rib_rows = @gauge.rows_in(@figures.cuff_rib)
  below = @rows_for(:sleeve)
  tapering_rows = below - rib_rows
  growth = @reach_for(:upper_arm) - @reach_for(:cuff)
  Outline {
    cast_on_reach: @reach_for(:cuff),
    rib_rows,
    below,
    armhole_rows: @cap_rows(),
    // The last tenth is knitted straight, so that the sleeve has its full width under the arm.
    widening: [Slope.between(-tapering_rows, -tapering_rows / 10, growth)],
    narrowing: @cap(),
  }
}

// The reach of a cap's last row.
fn Draft.crown_reach(self) -> Int {
  width = if @cut.sleeve == :raglan { 2 * @cut.sleeve.rise } else { @intended(:armhole) * 2 / 5 }
  @gauge.reach_for(width)
}

// A cap is linked to the armhole row for row. A set-in cap stops short, and its crown is sewn
// along the rows that are left.
fn Draft.cap_rows(self) -> Int {
  claim never panics
  claim 0 <= result <= @rows_for(:armhole)
  claim @cut.sleeve == :drop or result >= 12

  match @cut.sleeve {
    :set_in => @rows_for(:armhole) - @gauge.rows_in(@gauge.width_of(@crown_reach()))
    :raglan => @rows_for(:armhole)
    :drop => 0
  }
}

fn Draft.cap(self) -> List<Slope> {
  claim never panics
  claim total(result) < @reach_for(:upper_arm)
  claim every slope in result { slope.from >= 0 }
  spec top = @cap_rows()
  claim if @cut.sleeve == :raglan { runs_alone(result, 1, top) }
  claim if @cut.sleeve == :set_in {
    runs_alone(result, 1, top / 6)
      and runs_alone(result, top / 6, top - top / 6)
      and runs_alone(result, top - top / 6, top)
  }

  if @cut.sleeve == :drop { return [] }
  rows = @cap_rows()
  underarm = Slope.at_once(0, @underarm())
  stitches = @reach_for(:upper_arm) - @underarm() - @crown_reach()
  if @cut.sleeve == :raglan { return [underarm, Slope.between(1, rows, stitches)] }

  // A set-in cap is a bell, which narrows fastest at its foot and at its top.
  [
    underarm,
    Slope.between(1, rows / 6, stitches / 4),
    Slope.between(rows / 6, rows - rows / 6, stitches - 2 * (stitches / 4)),
    Slope.between(rows - rows / 6, rows, stitches / 4),
  ]
}

// A straight band of rib, a twentieth shorter than the neck's edge so that it lies flat.
pub fn Draft.neckband(self) -> Outline {
  claim never panics
  claim result.is_knittable()

  // Lengths are added up in tenths of a millimeter, so that rounding each doesn't cost a stitch.
  crown = if @cut.sleeve == :raglan { @gauge.width_of(10 * 2 * @crown_reach()) } else { 0 }
  edge = 2 * (@neck_edge_length(@front()) + @neck_edge_length(@back()) + crown)
  rows = @gauge.rows_in(@cut.neckline.band)
  Outline {
    cast_on_reach: @gauge.reach_for((edge * 19 / 20 + 5) / 10),
    rib_rows: rows,
    below: rows,
  }
}

// A panel's neck edge from the center up one side, in tenths of a millimeter.
//
// It's measured in one of two ways, which differ if a corner juts in, as one can at any width. A
// taut tape is the truer. It came in for buyers' narrow necks, whose bands were otherwise too long.
// The page's own necks were to keep the bands that they had, so from the narrowest of those up, the
// tape still goes into every corner.
fn Draft.neck_edge_length(self, panel: Outline) -> Int {
  proved require @has_neck(panel)
  claim never panics
  claim 50 <= result <= 26_000

  is_narrower_than_own_necks = @intended(:neck_width) < BodySize.xs.neck
  corners = if is_narrower_than_own_necks {
    taut_corners(panel.neck)
  } else {
    all_corners(panel.neck)
  }

  // The tape runs straight from each corner to the next, and then up to the top of the panel.
  var tenths = 0, last = center_of(panel.neck)
  for at, corner in corners {
    // The edge is at least a millimeter for each stitch of its width, so the band is never empty.
    invariant 10 * last.gap <= tenths <= 5200 * at
    invariant last == if at == 0 { center_of(panel.neck) } else { corners[at - 1] }

    tenths += @diagonal(corner.gap - last.gap, (corner.level - last.level).abs())
    last = corner
  }

  tenths + @diagonal(0, panel.above() - last.level)
}

// It's in tenths of a millimeter.
fn Draft.diagonal(self, stitches: Count, rows: Count) -> Int {
  proved require stitches <= @reach_for(:neck_width) and rows <= @gauge.rows_in(400)
  claim never panics
  claim 10 * stitches <= result <= 5200

  (width, height) = (@gauge.width_of(10 * stitches), @gauge.height_of(10 * rows))
  prove 10 * stitches <= width <= 1600 and 0 <= height <= 4100
  (width * width + height * height).isqrt()
}
