import random
import ./buyer_spec { Cell, Column }
import ./chests { Chests }
import ./design { Design, Tolerance }
import ./gauge { Gauge, Tenths }
import ./library
import ./motif { Height, Motif, Width, Yarn }
import ./pattern { Pattern, Placement, Spacing, StripeRows }
import ./ribs { Ribs }
import ./sizes { BodySize, Cut, Measure }

// A stitch is 5 mm wide and a row 4 mm high, which makes answers easy to work out by hand.
pub const easy_gauge = Gauge { stitches: 20, rows: 25 }

// The star is all over it, and repeats every 12 stitches.
pub fn easy_design(cut: Cut) -> Design {
  Design {
    gauge: easy_gauge,
    cut,
    pattern: Pattern {
      motif: library.motifs[0].value,
      placement: :all_over,
      spacing: 2,
      stripe: 2,
    },
    tolerance: 2.5,
  }
}

// The design, with one more cell of the buyer's spec filled in.
pub fn with_cell(design: Design, measure: Measure, column: Column, text: Str) -> Design {
  var changed = copy design
  expect changed.buyer.enter(Cell { measure, column }, text)
  changed
}

pub fn with_ribs(design: Design, ribs: Ribs) -> Design {
  Design { ..design, cut: Cut { ..design.cut, ribs } }
}

pub const extreme_gauges: List<Gauge> = [
  Gauge { stitches: 10, rows: 14 },
  Gauge { stitches: 10, rows: 100 },
  Gauge { stitches: 70, rows: 14 },
  Gauge { stitches: 70, rows: 100 },
]

// The choices that a test generates a design from, since random text is seldom a chart.
pub data Choices {
  gauge: Gauge,
  cut: Cut,
  tolerance: Tolerance,
  placement: Placement,
  spacing: Spacing,
  stripe: StripeRows,
  width: Width,
  height: Height,
  seed: u16,
  buyer_seed: u16? = none,
}

// Its chart is lopsided, so that reading it backward or from the wrong stitch shows.
pub fn Choices.design(self) -> Design {
  var dice = random.new(@seed), picture = List<Text>()
  for _ in 0..@height {
    var marks = ""
    for _ in 0..@width { marks.add(Yarn.all[dice.below(3)].mark) }
    picture.push(marks)
  }

  motif = Motif { picture }
  design = Design {
    gauge: @gauge,
    cut: @cut,
    pattern: Pattern { motif, placement: @placement, spacing: @spacing, stripe: @stripe },
    tolerance: @tolerance,
  }

  with_any_figures(design, @buyer_seed else return design)
}

// Gives every size a buyer's figures that don't clash. Half of them are as far as they can go.
pub fn with_any_figures(design: Design, seed: Int) -> Design {
  var dice = random.new(seed), changed = copy design
  for size in BodySize.all {
    for measure in [
      Measure.chest,
      :armhole,
      :shoulders,
      :length,
      :neck_width,
      :neck_depth,
      :upper_arm,
      :cuff,
      :sleeve,
    ] {
      (least, most) = room_for(changed, size, measure)
      figure = match dice.below(4) {
        0 => least
        1 => most
        else => least + dice.below(most - least + 1)
      }

      changed.buyer.figures[(size, measure)] = Tenths.units(figure)
    }
  }

  changed
}

// The least and the most that a figure can be, given those that were chosen before it.
fn room_for(design: Design, size: BodySize, measure: Measure) -> (Int, Int) {
  armhole = design.intended(size, :armhole)
  half_chest = Chests(design).knitted(size) / 2
  across = if design.cut.sleeve == :set_in { design.intended(size, :shoulders) } else { half_chest }
  (least, most) = match measure {
    :shoulders if design.cut.sleeve == :set_in => (0, half_chest)
    :length => (armhole + 150, 9999)
    :neck_width => (0, across - 60)
    :neck_depth => (0, armhole)
    :upper_arm if design.cut.sleeve == :drop => (2 * armhole, 2 * armhole)
    :cuff => (0, design.intended(size, :upper_arm))
    :sleeve => (design.cut.rib_depth(:cuff) + 40, 9999)
    else => (0, 9999)
  }

  (max(least, measure.least), min(most, measure.most))
}

// The same design, with its chart as many times side by side as there's room for, up to `copies`.
pub fn Choices.tiled(self, copies: Int) -> Design {
  var design = @design()
  times = copies.clamp(1, 24 / @width)
  design.pattern.motif = Motif { picture: design.pattern.motif.picture.map(it => it.repeat(times)) }
  design
}

// Whether each line, read on from the right edge of one panel, is what the next panel knits from
// its left edge. It looks only at the yarns, and knows nothing of repeats.
pub fn runs_on_unbroken(motif: Motif, reach: Int) -> Bool {
  motif.picture.all(marks => {
    from_right = (marks.size / 2 + reach).floor_mod(marks.size)
    from_left = (marks.size / 2 - reach).floor_mod(marks.size)
    marks[from_right..] + marks[..from_right] == marks[from_left..] + marks[..from_left]
  })
}
