// Looks for small changes that would clear every flag in the range of sizes.
import ./chests { Chests, can_knit }
import ./design { Design, Tolerance }
import ./gauge { StitchDensity, Tenths }
import ./motif { Motif, Width }
import ./outcome { Outcome }
import ./report { Report }
import ./sizes { BodySize }

pub type Remedy = allow(Tolerance) | knit_at(StitchDensity) | widen_repeat(Width)

pub fn Remedy.applied_to(self, design: Design) -> Design {
  claim never panics

  // A remedy never clears a flag by dropping a size, or by changing the shape or its ribs.
  claim result.smallest == design.smallest and result.largest == design.largest
  claim result.cut == design.cut

  // Nor does it alter the buyer's spec.
  claim identical(result.buyer, design.buyer)

  var changed = copy design
  match self {
    :allow(tolerance) => changed.tolerance = tolerance
    :knit_at(density) => changed.gauge.stitches = density
    :widen_repeat(width) => changed.pattern.motif = design.pattern.motif.with_width(width)
  }

  changed
}

// The smallest change of each kind that works, if there is one.
pub fn for_design(design: Design) -> List<Remedy> {
  claim terminates
  claim never panics

  // A change that's offered leaves no size flagged.
  claim every remedy in result { has_no_flag(remedy.applied_to(design)) }

  // Nor does it widen a chart that joins up.
  claim if design.pattern.motif.joins_up() {
    every remedy in result { remedy is not :widen_repeat(_) }
  }

  // A chart that's copies side by side stays as it is, so they stay evenly spaced.
  claim if is_copies(design.pattern.motif) {
    every remedy in result {
      remedy.applied_to(design).pattern.motif == design.pattern.motif
    }
  }

  [densities(design), widths(design), tolerances(design)].filter_map(
    choices => choices.first_where(it => is_clear(it.applied_to(design)))
  )
}

spec fn has_no_flag(design: Design) -> Bool {
  every size: BodySize {
    if Int(design.smallest) <= Int(size) <= Int(design.largest) {
      can_knit(design, size) and not Report(design, size).is_flagged()
    }
  }
}

spec fn is_copies(chart: Motif) -> Bool {
  any stitches in 1..chart.width() {
    chart.width() % stitches == 0 and every line in 0..chart.height() {
      every column in 0..chart.width() {
        chart.yarn_at(line, column) == chart.yarn_at(line, column % stitches)
      }
    }
  }
}

fn is_clear(design: Design) -> Bool {
  claim never panics
  claim if result { has_no_flag(design) }

  // The first two tests are only there to rule out most designs without knitting them.
  chests = Chests(design)
  fitted = design.sizes().map(size => chests.repeat_fit(size))
  fitted.all(one => one.fits and fitted.count(other => other.reach == one.reach) == 1)
    and design.sizes().all(size => chests.clashes(size).is_empty())
    and design.sizes().all(size => not Outcome(design, size).is_flagged())
}

// A machine's tension can move the density by about a twentieth without a change of yarn.
fn densities(design: Design) -> List<Remedy> {
  now = design.gauge.stitches.units
  List
    .filled_by(now / 20, at => at + 1)
    .flat_map(step => [now + step, now - step])
    .filter_map(tenths => StitchDensity.of(Tenths.units(tenths)))
    .map(density => Remedy.knit_at(density))
}

// Only wider repeats are tried, since a narrower one would lose part of the motif. Widening adds
// stitches only at the join, so it would leave copies unevenly spaced.
fn widths(design: Design) -> List<Remedy> {
  claim if is_copies(design.pattern.motif) { result.is_empty() }

  if design.pattern.motif.joins_up() or design.pattern.motif.has_copies() { return [] }
  [2, 4, 6]
    .filter_map(more => Width.of(design.pattern.motif.width() + more))
    .map(width => Remedy.widen_repeat(width))
}

fn tolerances(design: Design) -> List<Remedy> {
  List
    .filled_by(100, at => design.tolerance + Tenths.units(at + 1))
    .filter_map(tolerance => Tolerance.of(tolerance))
    .map(tolerance => Remedy.allow(tolerance))
}
