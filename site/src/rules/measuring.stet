// Takes a sweater's measurements from its rows.
import ./chests { can_knit }
import ./design { Design }
import ./gauge { measures_back }
import ./nearness
import ./sizes { BodySize, Measure }
import ./sweater { Sweater }

// This limit is only there to show that a difference can't overflow.
pub type Knitted = Int where 0 <= it <= 10_000_000

// Widths leave out the half stitch that each seam takes.
pub fn knitted(design: Design, sweater: Sweater, measure: Measure) -> Knitted {
  claim never panics

  gauge = design.gauge
  front = sweater.front
  sleeve = sweater.sleeve
  saddle = if design.cut.sleeve == :raglan { gauge.width_of(sleeve.last_row().reach) } else { 0 }
  match measure {
    :chest => gauge.width_of(2 * front.widest_row().reach + 2 * sweater.back.widest_row().reach)
    :length => gauge.height_of(front.rows.size) + saddle
    :shoulders => gauge.width_of(2 * front.rows[front.underarm + front.rows_in(:armhole) - 1].reach)
    :armhole => gauge.height_of(front.rows_in(:armhole))
    :neck_width => gauge.width_of(2 * front.last_row().gap)
    :neck_depth => gauge.height_of(front.divided_rows()) + saddle
    :upper_arm => gauge.width_of(2 * sleeve.widest_row().reach)
    :cuff => gauge.width_of(2 * sleeve.rows[0].reach)
    :sleeve => gauge.height_of(sleeve.underarm)
  }
}

// Rounding costs up to half a stitch at each edge of each panel that a width crosses, or half a
// row.
pub spec fn is_only_rounded(design: Design, measure: Measure, difference: Int) -> Bool {
  gauge = design.gauge
  match measure {
    :chest => design.pattern.motif.has_repeat() or difference.abs() <= gauge.width_of(2)
    :shoulders | :neck_width | :upper_arm | :cuff => difference.abs() <= gauge.width_of(1)
    :length | :armhole | :neck_depth | :sleeve => difference.abs() <= (gauge.height_of(1) + 1) / 2
  }
}

pub proof fn measures_as_drafted(design: Design, size: BodySize, measure: Measure) {
  require can_knit(design, size) and Sweater(design, size) returns _

  spec sweater = Sweater(design, size)
  spec intended = design.intended(size, measure)
  claim if measure != :shoulders or design.cut.sleeve == :set_in {
    is_only_rounded(design, measure, knitted(design, sweater, measure) - intended)
  }

  measures_back(design.gauge, intended)
  spec saddle = nearness.saddle(sweater.sleeve, design.gauge, design.cut)
  if intended >= saddle { measures_back(design.gauge, intended - saddle) }
}
