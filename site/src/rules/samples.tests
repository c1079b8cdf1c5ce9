import random
import ./buyer_spec { Cell, Column }
import ./design { Design, Tolerance }
import ./gauge { Gauge }
import ./library
import ./motif { Height, Motif, Width, Yarn }
import ./pattern { Pattern, Placement, Spacing, StripeRows }
import ./sizes { Cut, Measure }

// A stitch is 5 mm wide and a row 4 mm high, which makes answers easy to work out by hand. The
// star repeats every 12 stitches.
pub fn easy_design(cut: Cut) -> Design {
  Design {
    gauge: Gauge { stitches: 20, rows: 25 },
    cut,
    pattern: Pattern {
      motif: library.motifs[0].value,
      placement: :all_over,
      spacing: 2,
      stripe: 2,
    },
    tolerance: 2.5,
  }
}

// The design, with one more cell of the buyer's spec filled in.
pub fn with_cell(design: Design, measure: Measure, column: Column, text: Str) -> Design {
  var changed = copy design
  expect changed.buyer.enter(Cell { measure, column }, text)
  changed
}

pub const extreme_gauges: List<Gauge> = [
  Gauge { stitches: 10, rows: 14 },
  Gauge { stitches: 10, rows: 100 },
  Gauge { stitches: 70, rows: 14 },
  Gauge { stitches: 70, rows: 100 },
]

// The choices that a test generates a design from, since random text is seldom a chart.
pub data Choices {
  gauge: Gauge,
  cut: Cut,
  tolerance: Tolerance,
  placement: Placement,
  spacing: Spacing,
  stripe: StripeRows,
  width: Width,
  height: Height,
  seed: u16,
}

// Its chart is lopsided, so that reading it backward or from the wrong stitch shows.
pub fn Choices.design(self) -> Design {
  var dice = random.new(@seed), picture = List<Text>()
  for _ in 0..@height {
    var marks = ""
    for _ in 0..@width { marks.add(Yarn.all[dice.below(3)].mark) }
    picture.push(marks)
  }

  motif = Motif { picture }
  Design {
    gauge: @gauge,
    cut: @cut,
    pattern: Pattern { motif, placement: @placement, spacing: @spacing, stripe: @stripe },
    tolerance: @tolerance,
  }
}

// The same design, with its chart as many times side by side as there's room for, up to `copies`.
pub fn Choices.tiled(self, copies: Int) -> Design {
  var design = @design()
  times = copies.clamp(1, 24 / @width)
  design.pattern.motif = Motif { picture: design.pattern.motif.picture.map(it => it.repeat(times)) }
  design
}

// Whether each line, read on from the right edge of one panel, is what the next panel knits from
// its left edge. It looks only at the yarns, and knows nothing of repeats.
pub fn runs_on_unbroken(motif: Motif, reach: Int) -> Bool {
  motif.picture.all(marks => {
    from_right = (marks.size / 2 + reach).floor_mod(marks.size)
    from_left = (marks.size / 2 - reach).floor_mod(marks.size)
    marks[from_right..] + marks[..from_right] == marks[from_left..] + marks[..from_left]
  })
}
