import ./design { Design }
import ./gauge { Gauge }
import ./library
import ./pattern { Pattern }
import ./sizes { Cut }

// A stitch is 5 mm wide and a row 4 mm high, which makes answers easy to work out by hand. The
// star repeats every 12 stitches.
pub fn easy_design(cut: Cut) -> Design {
  Design {
    gauge: Gauge { stitches: 20, rows: 25 },
    cut,
    pattern: Pattern {
      motif: library.motifs[0].value,
      placement: :all_over,
      spacing: 2,
      stripe: 2,
    },
    tolerance: 2.5,
  }
}

pub const extreme_gauges: List<Gauge> = [
  Gauge { stitches: 10, rows: 14 },
  Gauge { stitches: 10, rows: 100 },
  Gauge { stitches: 70, rows: 14 },
  Gauge { stitches: 70, rows: 100 },
]
