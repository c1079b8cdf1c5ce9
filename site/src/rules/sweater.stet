// One size of a design, as the panels to knit.
import ./chests { Chests, can_knit }
import ./design { Design }
import ./draft { Draft }
import ./evenness
import ./figures { Figures }
import ./motif { whole_repeats_run_on }
import ./nearness
import ./panel { Panel }
import ./pattern { Pattern }
import ./repeats { RepeatFit }
import ./ribs { Rib }
import ./sizes { BodySize }

pub table Piece | label: Str | copies: Int {
  front         | "Front"    | 1
  back          | "Back"     | 1
  sleeve        | "Sleeve"   | 2
  neckband      | "Neckband" | 1
}

pub type Sweater {
  pub readonly size: BodySize,
  pub readonly pattern: Pattern,
  pub readonly repeat_fit: RepeatFit,
  pub readonly front: Panel,
  pub readonly back: Panel,
  pub readonly sleeve: Panel,
  pub readonly neckband: Panel,
}
  // Each piece can be knitted from the pattern, and the armhole lies within the front.
  claim every piece: Piece { @panel(piece).is_sound(@pattern) }
  claim @front.underarm + @front.rows_in(:armhole) <= @front.rows.size
  // If there's room for the motif above the rib, it goes round the chest, and round the sleeve.
  claim if @pattern.motif.height() <= @front.rows_in(:body) {
    @front.has_chest_band(@pattern) and @back.has_chest_band(@pattern)
  }
  claim if @pattern.motif.height() <= @sleeve.rows_in(:body) { @sleeve.has_chest_band(@pattern) }
  // At the side seams, every row of the front meets a row of the back in the same stripe.
  claim @front.rows.size == @back.rows.size and @front.underarm == @back.underarm
  claim every at in 0..@front.rows.size { @front.rows[at].course == @back.rows[at].course }
  // At the armholes, every row of the cap meets a row of the body in the same stripe.
  claim @sleeve.rows.size - @sleeve.underarm <= @front.rows.size - @front.underarm
  claim every level in 0..@sleeve.rows.size - @sleeve.underarm {
    @sleeve.rows[@sleeve.underarm + level].course == @front.rows[@front.underarm + level].course
  }
  // Edges that are linked together have as many stitches as each other: at the sides, the
  // shoulders and the underarms.
  claim every at in 0..@front.rows.size { @front.rows[at].reach == @back.rows[at].reach }
  claim @front.last_row().gap == @back.last_row().gap
  claim @front.underarm_bind_off() == @sleeve.underarm_bind_off()

pub fn Sweater.new(design: Design, size: BodySize) -> Sweater {
  // Nothing can make rows for a size whose figures clash.
  proved require can_knit(design, size)
  claim never panics
  claim terminates

  claim result.size == size and result.pattern == design.pattern

  // The body is as wide as the motif was fitted to.
  claim result.repeat_fit == Chests(design).repeat_fit(size)
  claim result.front.widest_row().reach == result.repeat_fit.reach
  claim result.back.widest_row().reach == result.repeat_fit.reach
  claim result.front.widest_row().gap == 0 and result.back.widest_row().gap == 0
  claim every row in result.front.rows[..result.front.underarm] {
    row.reach == result.repeat_fit.reach
  }

  claim if result.repeat_fit.fits and design.pattern.motif.has_repeat() {
    result.meets_at_the_sides()
  }

  // Every other measurement gets the nearest whole number of stitches or rows.
  claim nearness.of_front(
    result.front,
    nearness.saddle(result.sleeve, design.gauge, design.cut),
    design.gauge,
    design.cut,
    Figures(design, size),
  )
  claim nearness.saddle(result.sleeve, design.gauge, design.cut)
    == if design.cut.sleeve == :raglan {
      design.gauge.width_of(design.gauge.reach_for(2 * design.cut.sleeve.rise))
    } else {
      0
    }

  claim nearness.of_sleeve(result.sleeve, design.gauge, Figures(design, size))

  // So does each rib, though a hem stops at the underarm.
  spec hem_rows = min(design.gauge.rows_in(design.cut.rib_depth(:hem)), result.front.underarm)
  claim result.front.has_rib(hem_rows) and result.back.has_rib(hem_rows)
  claim result.sleeve.has_rib(design.gauge.rows_in(Figures(design, size).cuff_rib))

  // The shaping is spread evenly. The back has the same side edges as the front.
  claim evenness.of_body(result.front, design.cut.sleeve)
  claim if design.cut.neckline == :v_neck { evenness.of_v_neck(result.front) }
  claim evenness.of_taper(result.sleeve, design.gauge.rows_in(Figures(design, size).cuff_rib))
  claim evenness.of_cap(result.sleeve, design.cut.sleeve)

  // A raglan seam has no rows left over on either side.
  claim if design.cut.sleeve == :raglan {
    result.sleeve.rows.size - result.sleeve.underarm
      == result.front.rows.size - result.front.underarm
  }

  repeat_fit = Chests(design).repeat_fit(size)
  plan = Draft(design.gauge, design.cut, Figures(design, size), repeat_fit.reach)
  proof whole_repeats_run_on(design.pattern.motif, repeat_fit.reach, repeat_fit.repeats)
  prove if repeat_fit.fits {
    design.pattern.motif.runs_on(repeat_fit.reach, -repeat_fit.reach)
  }

  proof nearness.holds_for_front(plan, design.pattern)
  proof nearness.holds_for_sleeve(plan, design.pattern)
  proof evenness.holds_for_front(plan, design.pattern)
  proof evenness.holds_for_v_neck(plan, design.pattern)
  proof evenness.holds_for_sleeve(plan, design.pattern)
  Sweater {
    size,
    pattern: design.pattern,
    repeat_fit,
    front: plan.front().knit(design.pattern),
    back: plan.back().knit(design.pattern),
    sleeve: plan.sleeve().knit(design.pattern),
    neckband: plan.neckband().knit(design.pattern),
  }
}

// On every row below the underarm, the back's yarns go on from where the front's end, and the other
// way about.
pub spec fn Sweater.meets_at_the_sides(self) -> Bool {
  opaque

  every at in 0..@front.underarm {
    (front, back) = (@front.rows[at].reach, @back.rows[at].reach)
    @pattern.motif.runs_on(front, -back) and @pattern.motif.runs_on(back, -front)
  }
}

pub fn Sweater.panel(self, piece: Piece) -> read Panel {
  match piece {
    :front => @front
    :back => @back
    :sleeve => @sleeve
    :neckband => @neckband
  }
}

pub fn Sweater.rib_rows(self, rib: Rib) -> Int {
  match rib {
    :hem => @front.rows_in(:rib)
    :cuff => @sleeve.rows_in(:rib)
  }
}
