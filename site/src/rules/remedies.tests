import ./motif { Motif }
import ./samples { Choices, easy_design }
import ./sizes { Cut }

test "one size can be mended in each of three ways" {
  design = Design { ..easy_design(Cut {}), smallest: :m, largest: :m, tolerance: 3 }

  // Nine repeats of 12 are 107.5 cm at 20.1 stitches, and 106.9 at 20.2. No wider repeat helps.
  expect for_design(design) == [:knit_at(20.2), :allow(4)]

  // Eight repeats of 14 are exactly 112 cm.
  expect for_design(Design { ..design, smallest: :l, largest: :l })
    == [:knit_at(19.8), :widen_repeat(14), :allow(4)]
}

test "a huge repeat in a coarse yarn has no remedy" {
  var design = easy_design(Cut {})
  design.gauge.stitches = 10
  design.pattern.motif = design.pattern.motif.with_width(24)
  expect for_design(design) == []
}

fn flags(design: Design) -> Int {
  design.sizes().count(size => Report(design, size).is_flagged())
}

// This tries every candidate on whole sweaters, with no shortcut.
fn plain_search(design: Design) -> List<Remedy> {
  var found = List<Remedy>()
  now = design.gauge.stitches.units
  nearby = List
    .filled_by(601, at => 700 - at)
    .filter(tenths => tenths != now and 20 * (tenths - now).abs() <= now)
    .sorted_by(tenths => (tenths - now).abs())
  for tenths in nearby {
    var changed = copy design
    changed.gauge.stitches = Tenths.units(tenths)
    if flags(changed) > 0 { continue }
    found.push(:knit_at(changed.gauge.stitches))
    break
  }

  for width in design.pattern.motif.width() + 2..=min(design.pattern.motif.width() + 6, 24) by 2 {
    var changed = copy design
    changed.pattern.motif = design.pattern.motif.with_width(width)
    if flags(changed) > 0 { continue }
    found.push(:widen_repeat(width))
    break
  }

  for tenths in design.tolerance.units + 1..=100 {
    if flags(Design { ..design, tolerance: Tenths.units(tenths) }) > 0 { continue }
    found.push(:allow(Tenths.units(tenths)))
    break
  }

  found
}

test "the smallest change of each kind is offered, and taking it clears every flag" (
  choices: Choices,
  has_motif: Bool,
  one_end: BodySize,
  other_end: BodySize,
) {
  set_time_limit(120s)
  var design = choices.design()
  if not has_motif {
    design.pattern.motif = Motif { picture: [".".repeat(choices.width)] }
  }

  design.start_at(one_end)
  design.end_at(other_end)
  if flags(design) == 0 { return }
  offered = for_design(design)
  expect offered == plain_search(design)
  expect offered.all(remedy => flags(remedy.applied_to(design)) == 0)
}

test "a wider repeat keeps every stitch of the motif, about the same center" (choices: Choices) {
  narrow = choices.design().pattern.motif
  width = Width.of(choices.width + each(2, 4, 6)) else return
  wide = Remedy.widen_repeat(width).applied_to(choices.design()).pattern.motif
  for line in 0..choices.height {
    expect wide.yarn_at(line, 0) == narrow.yarn_at(line, 0)
    for column in 1..choices.width {
      expect wide.yarn_at(line, column + (width - choices.width) / 2)
        == narrow.yarn_at(line, column)
    }
  }
}
