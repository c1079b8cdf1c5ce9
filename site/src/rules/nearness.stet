// What it means for a panel to have the nearest whole stitches and rows to each measurement that's
// intended, and the proof that a draft's do. Nothing here is run.
import ./draft { Draft }
import ./figures { Figures }
import ./gauge { Gauge }
import ./panel { Panel }
import ./pattern { Pattern }
import ./sizes { Cut }

// The top of a raglan sleeve lies over the shoulder, so half of it adds to the body's height.
pub spec fn saddle(sleeve: Panel, gauge: Gauge, cut: Cut) -> Int {
  if cut.sleeve == :raglan { gauge.width_of(sleeve.last_row().reach) } else { 0 }
}

pub spec fn of_front(front: Panel, added: Int, gauge: Gauge, cut: Cut, figures: Figures) -> Bool {
  opaque

  armhole_rows = front.rows_in(:armhole)
  0 <= added <= 30
    and front.rows.size == gauge.rows_in(figures.length - added)
    and armhole_rows == gauge.rows_in(figures.armhole)
    and front.last_row().gap == gauge.reach_for(figures.neck_width)
    and front.divided_rows() == gauge.rows_in(figures.neck_depth - added)
    and front.underarm + armhole_rows <= front.rows.size
    and if cut.sleeve == :set_in {
      front.rows[front.underarm + armhole_rows - 1].reach == gauge.reach_for(figures.shoulders)
    }
}

pub spec fn of_sleeve(sleeve: Panel, gauge: Gauge, figures: Figures) -> Bool {
  opaque

  sleeve.rows[0].reach == gauge.reach_for(figures.cuff)
    and sleeve.widest_row().reach == gauge.reach_for(figures.upper_arm)
    and sleeve.underarm == gauge.rows_in(figures.sleeve)
}

pub proof fn holds_for_front(plan: Draft, pattern: Pattern) {
  claim of_front(plan.front().knit(pattern), plan.saddle(), plan.gauge, plan.cut, plan.figures)
}

pub proof fn holds_for_sleeve(plan: Draft, pattern: Pattern) {
  spec sleeve = plan.sleeve().knit(pattern)
  claim of_sleeve(sleeve, plan.gauge, plan.figures)
  claim saddle(sleeve, plan.gauge, plan.cut) == plan.saddle()
}
