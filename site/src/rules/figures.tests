import ./samples { with_cell }
import ./sizes { SleeveStyle }

// The clashes of an L with one of the buyer's figures, whose chest is knitted at 109.1 cm.
fn clashes_with(sleeve: SleeveStyle, measure: Measure, text: Str) -> List<Clash> {
  design = with_cell(Design { cut: Cut { sleeve } }, measure, :size(:l), text)
  Figures(design, :l).clashes(design.cut, 1091)
}

test clashes_with {
  :set_in, :shoulders, "54.5"  => []
  :set_in, :shoulders, "54.6"  => [:wide_shoulders]
  :raglan, :shoulders, "54.6"  => []
  :set_in, :shoulders, "23.5"  => []
  :set_in, :shoulders, "23.4"  => [:wide_neck]
  :drop, :shoulders, "23.4"    => []
  :set_in, :neck_depth, "23"   => []
  :set_in, :neck_depth, "23.1" => [:deep_neck]
  :set_in, :length, "38"       => []
  :set_in, :length, "37.9"     => [:short_body]
  :raglan, :cuff, "38"         => []
  :raglan, :cuff, "38.1"       => [:wide_cuff]
  :raglan, :sleeve, "10"       => []
  :raglan, :sleeve, "9.9"      => [:short_sleeve]
  :drop, :upper_arm, "42"      => []
  :drop, :upper_arm, "41.9"    => [:unmatched_drop]
  :drop, :upper_arm, "42.1"    => [:unmatched_drop]
  :set_in, :upper_arm, "42.1"  => []
}

test "without a set-in sleeve, the neck is set against half the knitted chest" {
  design = with_cell(Design {}, :neck_width, :size(:l), "30")
  expect Figures(design, :l).clashes(design.cut, 720) == []
  expect Figures(design, :l).clashes(design.cut, 719) == [:wide_neck]
}

test "a figure moves no other, but for a drop sleeve's own upper arm" (
  cut: Cut,
  size: BodySize,
  given: Measure,
) {
  design = with_cell(Design { cut }, given, :size(size), "{given.most / 10}")
  for other_size in BodySize.all {
    for measure in Measure.all {
      expected = if other_size == size and measure == given {
        given.most
      } else if other_size == size
          and (cut.sleeve, given, measure) == (:drop, :armhole, :upper_arm) {
        700
      } else {
        cut.own_figure(other_size, measure)
      }

      expect Figures(design, other_size).of(measure) == expected
    }
  }
}
