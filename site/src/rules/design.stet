// Everything that the technician chooses.
import json { Json }
import ./buyer_spec { BuyerSpec }
import ./gauge { Gauge, Length, Tenths }
import ./library { Colorway }
import ./pattern { Pattern }
import ./sizes { BodySize, Cut, Measure }

// It's in centimeters, so its units are millimeters.
pub type Tolerance = Tenths where 0.1 <= it <= 10, "Enter 0.1 to 10 cm."

pub data Design {
  gauge: Gauge = library.gauges[2].value,
  cut: Cut = Cut {},
  pattern: Pattern = Pattern {
    motif: library.motifs[0].value,
    placement: :yoke,
    spacing: 2,
    stripe: 2,
  },
  colors: Colorway = library.colorways[0].value,
  tolerance: Tolerance = 3,
  smallest: BodySize = :xs,
  largest: BodySize = :xxxl,
  buyer: BuyerSpec = BuyerSpec {},
} where Int(smallest) <= Int(largest)

pub Design is Json

pub fn Design.sizes(self) -> List<BodySize> {
  claim never panics
  claim every size: BodySize {
    result.has(size) == (Int(@smallest) <= Int(size) <= Int(@largest))
  }

  BodySize.all[Int(@smallest)..Int(@largest) + 1]
}

// The buyer's figure if there is one, and otherwise the page's own.
pub fn Design.intended(self, size: BodySize, measure: Measure) -> Length {
  claim never panics
  claim measure.least <= result <= measure.most

  @buyer.figure(size, measure) else @own_figure(size, measure)
}

// A drop sleeve has no cap, so its width follows the armhole, even if that's the buyer's.
pub fn Design.own_figure(self, size: BodySize, measure: Measure) -> Length {
  if measure == :upper_arm and @cut.sleeve == :drop {
    return 2 * (@buyer.figure(size, :armhole) else @cut.own_figure(size, :armhole))
  }

  @cut.own_figure(size, measure)
}

pub fn Design.tolerance_for(self, measure: Measure) -> Tolerance {
  @buyer.tolerances.get(measure) else @tolerance
}

// If one end of the range is moved past the other, it takes that along.
pub fn Design.start_at(edit self, size: BodySize) {
  claim never panics
  claim @smallest == size

  if Int(size) > Int(@largest) { @largest = size }
  @smallest = size
}

pub fn Design.end_at(edit self, size: BodySize) {
  claim never panics
  claim @largest == size

  if Int(size) < Int(@smallest) { @smallest = size }
  @largest = size
}
