import ./samples { easy_design }
import ./sizes { Cut }

test "one size can be mended in each of three ways" {
  design = Design { ..easy_design(Cut {}), smallest: :m, largest: :m, tolerance: 3 }

  // Nine repeats of 12 are 107.5 cm at 20.1 stitches, and 106.9 at 20.2. No wider repeat helps.
  expect for_design(design) == [:knit_at(20.2), :allow(4)]

  // Eight repeats of 14 are exactly 112 cm.
  expect for_design(Design { ..design, smallest: :l, largest: :l })
    == [:knit_at(19.8), :widen_repeat(14), :allow(4)]
}

test "a huge repeat in a coarse yarn has no remedy" {
  var design = easy_design(Cut {})
  design.gauge.stitches = 10
  design.pattern.motif = design.pattern.motif.with_width(24)
  expect for_design(design) == []
}
