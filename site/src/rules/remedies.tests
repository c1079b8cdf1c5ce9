import ./buyer_spec { BuyerSpec, Cell, Column }
import ./motif { Motif }
import ./samples { Choices, easy_design, with_cell }
import ./sizes { Cut, Measure }

test "one size can be mended in each of three ways" {
  design = Design { ..easy_design(Cut {}), smallest: :m, largest: :m, tolerance: 3 }

  // Nine repeats of 12 are 107.5 cm at 20.1 stitches, and 106.9 at 20.2. No wider repeat helps.
  expect for_design(design) == [:knit_at(20.2), :allow(4)]

  // Eight repeats of 14 are exactly 112 cm.
  expect for_design(Design { ..design, smallest: :l, largest: :l })
    == [:knit_at(19.8), :widen_repeat(14), :allow(4)]
}

test "a looser general tolerance is offered only where it's the one that's missed" {
  design = Design { ..easy_design(Cut {}), smallest: :m, largest: :m, tolerance: 3 }
  expect for_design(with_cell(design, :chest, :tolerance, "3")) == [:knit_at(20.2)]
  expect for_design(with_cell(design, :cuff, :tolerance, "3")) == [:knit_at(20.2), :allow(4)]
}

test "a huge repeat in a coarse yarn has no remedy" {
  var design = easy_design(Cut {})
  design.gauge.stitches = 10
  design.pattern.motif = design.pattern.motif.with_width(24)
  expect for_design(design) == []
}

fn flags(design: Design) -> Int {
  design.sizes().count(size => Outcome(design, size).is_flagged())
}

// Counts the pairs of B or C stitches that touch sideways or diagonally, all round the repeat, on
// lines that change yarn. It knows nothing of where widening adds its stitches.
fn touching_pairs(motif: Motif) -> Int {
  lines = motif.picture.map(it => if it == it[..1].repeat(it.size) {
    ".".repeat(it.size)
  } else {
    "{it}"
  })

  var pairs = 0
  for at, marks in lines {
    for beside in lines[max(at - 1, 0)..min(at + 2, lines.size)] {
      for column in 0..marks.size {
        if marks[column] != '.' and beside[(column + 1) % marks.size] != '.' { pairs += 1 }
      }
    }
  }

  pairs
}

// Whether the knitting looks the same when it's moved along by less than the chart's width.
fn comes_round_early(motif: Motif) -> Bool {
  List
    .filled_by(motif.width() - 1, at => at + 1)
    .any(step => motif.picture.all(it => "{it[step..]}{it[..step]}" == it))
}

// This tries every candidate on whole sweaters, with no shortcut.
fn plain_search(design: Design) -> List<Remedy> {
  var found = List<Remedy>()
  now = design.gauge.stitches.units
  nearby = List
    .filled_by(601, at => 700 - at)
    .filter(tenths => tenths != now and 20 * (tenths - now).abs() <= now)
    .sorted_by(tenths => (tenths - now).abs())
  for tenths in nearby {
    var changed = copy design
    changed.gauge.stitches = Tenths.units(tenths)
    if flags(changed) > 0 { continue }
    found.push(:knit_at(changed.gauge.stitches))
    break
  }

  for width in design.pattern.motif.width() + 2..=min(design.pattern.motif.width() + 6, 24) by 2 {
    var changed = copy design
    changed.pattern.motif = design.pattern.motif.with_width(width)
    if comes_round_early(design.pattern.motif) { continue }
    if touching_pairs(changed.pattern.motif) < touching_pairs(design.pattern.motif) { continue }
    if flags(changed) > 0 { continue }
    found.push(:widen_repeat(width))
    break
  }

  for tenths in design.tolerance.units + 1..=100 {
    if flags(Design { ..design, tolerance: Tenths.units(tenths) }) > 0 { continue }
    found.push(:allow(Tenths.units(tenths)))
    break
  }

  found
}

type Nudge = Int where -60 <= it <= 60

test "the smallest change of each kind is offered, and taking it clears every flag" (
  choices: Choices,
  has_motif: Bool,
  has_plain_join: Bool,
  one_end: BodySize,
  other_end: BodySize,
  given: (Measure, Column, Nudge)?,
) {
  set_time_limit(120s)
  var design = choices.design()

  // Figures that are chosen freely seldom leave anything to offer, so one near the page's is tried.
  if given is some((measure, column, nudge)) {
    design.buyer = BuyerSpec {}
    near = if column is :size(size) { design.intended(size, measure) } else { 20 }
    _ = design.buyer.enter(Cell { measure, column }, "{Tenths.units(near + nudge)}")
  }

  if not has_motif {
    design.pattern.motif = Motif { picture: [".".repeat(choices.width)] }
  }

  // A random chart nearly always joins up, and so would seldom be widened.
  if has_plain_join {
    design.pattern.motif.picture = design.pattern.motif.picture.map(it => ".{it[1..]}")
  }

  design.start_at(one_end)
  design.end_at(other_end)
  if flags(design) == 0 { return }
  offered = for_design(design)
  expect offered == plain_search(design)
  expect offered.all(remedy => flags(remedy.applied_to(design)) == 0)
}

test "widening is tried for just the small charts that aren't copies, and in which it parts no stitches that touch" {
  set_time_limit(120s)

  // These are all the charts of three lines, with two yarns, and of two or four stitches.
  width = each(2, 4)
  for bits in 0..1 << (3 * width) {
    marks = List.filled_by(3 * width, at => if (bits >> at) % 2 == 0 {
      "."
    } else if at % 3 == 0 {
      "o"
    } else {
      "#"
    })

    var design = Design {}
    design.pattern.motif = Motif { picture: marks.chunks(width).map(it => it.join("")) }
    expect_widening_is_safe(design)
  }
}

test "widening is tried for a chart of any size, unless it's copies or would part stitches that touch" (
  choices: Choices,
  kept_lines: u32,
) {
  var design = choices.design()
  for at, marks in copy design.pattern.motif.picture {
    if (kept_lines >> at) % 2 == 0 {
      design.pattern.motif.picture[at] = marks[..1].repeat(marks.size)
    }
  }

  expect_widening_is_safe(design)
}

test "widening is never tried for exact copies of any width, but may be once a stitch differs" (
  choices: Choices,
  place: u16,
) {
  set_time_limit(120s)
  var design = choices.design()
  source = design.pattern.motif.picture.map(it => it.repeat(12))
  for stitches in 1..=12 {
    for copies in 2..=24 / stitches {
      if stitches * copies % 2 == 1 { continue }

      // The first column is plain, so that the chart doesn't join up.
      exact = Motif { picture: source.map(it => ".{it[1..stitches]}".repeat(copies)) }
      design.pattern.motif = exact
      expect widths(design) == []
      (line, column) = (Int(place) % exact.height(), Int(place) % exact.width())
      design.pattern.motif = exact.with_stitch(line, column, :accent)
      expect_widening_is_safe(design)
    }
  }
}

fn expect_widening_is_safe(design: Design) {
  narrow = design.pattern.motif
  width = Width.of(narrow.width() + 2) else return
  is_unbroken = touching_pairs(narrow.with_width(width)) == touching_pairs(narrow)
  expect widths(design).is_empty() == (not is_unbroken or comes_round_early(narrow))
}

test "a wider repeat keeps every stitch of the motif, about the same center" (choices: Choices) {
  narrow = choices.design().pattern.motif
  width = Width.of(choices.width + each(2, 4, 6)) else return
  wide = Remedy.widen_repeat(width).applied_to(choices.design()).pattern.motif
  for line in 0..choices.height {
    expect wide.yarn_at(line, 0) == narrow.yarn_at(line, 0)
    for column in 1..choices.width {
      expect wide.yarn_at(line, column + (width - choices.width) / 2)
        == narrow.yarn_at(line, column)
    }
  }
}
