// Fits whole repeats of a motif round the chest.
import ./gauge { Count, Gauge }
import ./motif { Width }

const max_girth = 2000
pub type Girth = Int where 500 <= it <= max_girth

// The finished chest, in millimeters, if the front and the back each have this many repeats.
pub fn chest_with(gauge: Gauge, width: Width, repeats: Int) -> Int {
  gauge.width_of(2 * repeats * width)
}

// `repeats` is the whole number that comes nearest to the chest, and `miss` is how far out that
// is. If it's too far, the body is knitted to the nearest stitch, even if that cuts the motif.
pub data RepeatFit { repeats: Int, miss: Int, fits: Bool, reach: Count }
  where -max_girth <= miss <= max_girth

pub fn fit(gauge: Gauge, width: Width, chest: Girth, tolerance: Int) -> RepeatFit {
  claim never panics

  // The chest is never out by more than the tolerance or two stitches, whichever is more. The
  // narrowest repeat costs nothing.
  claim (gauge.width_of(4 * result.reach) - chest).abs() <= max(tolerance, gauge.width_of(2))
  claim if width == 2 {
    (gauge.width_of(4 * result.reach) - chest).abs() <= gauge.width_of(2)
  }

  // A motif that fits has whole repeats from seam to seam, and a chest within the tolerance.
  // `motif.whole_repeats_run_on` shows that its yarns then go on across the seams.
  claim if result.fits {
    2 * result.reach == result.repeats * width
      and (gauge.width_of(4 * result.reach) - chest).abs() <= tolerance
  }

  // There's no false alarm: one that doesn't fit can't, with any number of repeats.
  claim if not result.fits {
    every count: u16 { (chest_with(gauge, width, count) - chest).abs() > tolerance }
  }

  // Nor does a motif that doesn't fit spoil the size.
  claim if not result.fits { result.reach == gauge.reach_around(chest) }

  repeats = nearest_count(gauge, width, chest)
  miss = chest_with(gauge, width, repeats) - chest
  prove (chest_with(gauge, 2, gauge.reach_around(chest)) - chest).abs() <= gauge.width_of(2)
  fits = miss.abs() <= tolerance
  reach = if fits { repeats * (width / 2) } else { gauge.reach_around(chest) }
  RepeatFit { repeats, miss, fits, reach }
}

fn nearest_count(gauge: Gauge, width: Width, chest: Girth) -> Int {
  claim every count: u16 {
    (chest_with(gauge, width, result) - chest).abs()
      <= (chest_with(gauge, width, count) - chest).abs()
  }

  fewer = chest * gauge.stitches.units / (2000 * width)
  shortfall = chest - chest_with(gauge, width, fewer)
  excess = chest_with(gauge, width, fewer + 1) - chest
  prove every count: u16 {
    chest_with(gauge, width, count) <= chest - shortfall
      or chest_with(gauge, width, count) >= chest + excess
  } by {
    // Any fewer repeats fall further short.
    grows_with_repeats(gauge, width, count, fewer)

    // Any more go further over.
    grows_with_repeats(gauge, width, fewer + 1, count)
  }

  // On a tie, the roomier sweater is the safer one.
  if shortfall < excess { fewer } else { fewer + 1 }
}

proof fn grows_with_repeats(gauge: Gauge, width: Width, few: Int, many: Int) {
  require 0 <= few <= u16.max_value() and 0 <= many <= u16.max_value()
  claim if few <= many {
    chest_with(gauge, width, few) <= chest_with(gauge, width, many)
  }
}
