// What it means for a panel to have the nearest whole stitches and rows to each measurement that's
// intended, and the proof that a draft's do. Nothing here is run.
import ./draft { Draft }
import ./gauge { Gauge }
import ./panel { Panel }
import ./pattern { Pattern }
import ./sizes { BodySize, Cut }

// The top of a raglan sleeve lies over the shoulder, so half of it adds to the body's height.
pub spec fn saddle(sleeve: Panel, gauge: Gauge, cut: Cut) -> Int {
  if cut.sleeve == :raglan { gauge.width_of(sleeve.last_row().reach) } else { 0 }
}

pub spec fn of_front(front: Panel, added: Int, gauge: Gauge, cut: Cut, size: BodySize) -> Bool {
  opaque

  armhole_rows = front.rows_in(:armhole)
  0 <= added <= 30
    and front.rows.size == gauge.rows_in(cut.intended(size, :length) - added)
    and armhole_rows == gauge.rows_in(cut.intended(size, :armhole))
    and front.last_row().gap == gauge.reach_for(cut.intended(size, :neck_width))
    and front.divided_rows() == gauge.rows_in(cut.intended(size, :neck_depth) - added)
    and front.underarm + armhole_rows <= front.rows.size
    and if cut.sleeve == :set_in {
      front.rows[front.underarm + armhole_rows - 1].reach
        == gauge.reach_for(cut.intended(size, :shoulders))
    }
}

pub spec fn of_sleeve(sleeve: Panel, gauge: Gauge, cut: Cut, size: BodySize) -> Bool {
  opaque

  sleeve.rows[0].reach == gauge.reach_for(cut.intended(size, :cuff))
    and sleeve.widest_row().reach == gauge.reach_for(cut.intended(size, :upper_arm))
    and sleeve.underarm == gauge.rows_in(cut.intended(size, :sleeve))
}

pub proof fn holds_for_front(plan: Draft, pattern: Pattern) {
  claim of_front(plan.front().knit(pattern), plan.saddle(), plan.gauge, plan.cut, plan.size)
}

pub proof fn holds_for_sleeve(plan: Draft, pattern: Pattern) {
  spec sleeve = plan.sleeve().knit(pattern)
  claim of_sleeve(sleeve, plan.gauge, plan.cut, plan.size)
  claim saddle(sleeve, plan.gauge, plan.cut) == plan.saddle()
}
