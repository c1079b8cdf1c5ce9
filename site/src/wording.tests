import ./rules/samples { Choices, easy_design, runs_on_unbroken, with_cell }
import ./rules/sizes { Cut }

test "a flagged size whose nearest width is whole repeats isn't said to cut them" {
  var design = easy_design(Cut {})
  design.gauge.stitches = 20.7
  design.tolerance = 0.2

  // Nine repeats on each panel are 104.3 cm, and a stitch less on each side would be 102.4.
  report = Report(design, :m)
  expect report.is_motif_cut and report.sweater.front.widest_row().stitches() == 9 * 12 + 1
  expect explanation(design, report)
    .contains("No other width is nearer, so the repeats stay whole.")
}

test "the seams are said to cut the motif exactly when they do" (
  choices: Choices,
  copies: u8,
  size: BodySize,
) {
  design = choices.tiled(1 + copies % 4)
  report = Report(design, size)
  is_cut = not runs_on_unbroken(design.pattern.motif, report.sweater.front.widest_row().reach)
  expect explanation(design, report).contains("cut the motif") == is_cut
}

test "a chart with several copies of its motif says what it counts as a repeat" {
  var design = easy_design(Cut {})
  design.pattern.motif.picture = ["#...#...#..."]
  expect explanation(design, Report(design, :m))
    .starts_with("The chart repeats every 4 stitches. The front and the back each have 26 whole")
}

test "a motif that's too tall is explained, and isn't said to meet at the seams" {
  var design = easy_design(Cut { fit: :relaxed, body_length: :cropped })
  design.gauge.rows = 14
  design.pattern.motif = design.pattern.motif.with_height(24)
  report = Report(design, :xs)
  expect knitted_verdict(report) == "Motif doesn't fit"
  expect explanation(design, report)
    == "The motif has 24 lines, and there are only 23 rows from the rib to the underarm, so its band round the chest is left out."
}

test "a size names every other that has its chest" {
  var design = Design { ..easy_design(Cut {}), tolerance: 10 }
  design.pattern.motif = design.pattern.motif.with_width(24)

  // Chests go up by 24 cm, so 88, 96 and 104 all become 96.
  expect chest_warnings(Report(design, :s)) == ["Its chest comes out the same as in size XS and M."]
}

test advice {
  :allow(4)         => "Allow ±4.0 cm"
  :knit_at(20.2)    => "Knit at 20.2 stitches"
  :widen_repeat(14) => "Widen the repeat to 14"
}

test "a size that fits names each tolerance that counts, and the general one only if it's used" {
  var design = with_cell(Design {}, :shoulders, :tolerance, "1")
  expect explanation(design, Report(design, :l)).ends_with("Every measurement is within ±3.0 cm.")
  design = with_cell(with_cell(design, :neck_width, :tolerance, "0.3"), :chest, :tolerance, "4")
  expect explanation(design, Report(design, :l)).ends_with(
    "within its tolerance: ±4.0 cm for chest, ±0.3 cm for neck width, and ±3.0 cm for the rest."
  )
  for measure in Measure.all { design = with_cell(design, measure, :tolerance, "5") }
  expect not explanation(design, Report(design, :l)).contains("3.0")
}

test "every reason that a size can't be knitted is given, with its figures" {
  var design = Design { cut: Cut { sleeve: :set_in } }
  figures = ["50", "30", "27.4", "20", "22", "21", "30", "31", "9.9"]
  for at, text in figures { design = with_cell(design, Measure.all[at], :size(:m), text) }
  design.tolerance = 5
  expect reasons(design, Outcome(design, :m)) == [
    "The shoulders, 27.4 cm, are wider than half the knitted chest of 54.5 cm.",
    "The neck width, 22.0 cm, isn't at least 6 cm narrower than the shoulders, 27.4 cm.",
    "The neck depth, 21.0 cm, is more than the armhole depth, 20.0 cm.",
    "The body length, 30.0 cm, isn't at least 15 cm more than the armhole depth, 20.0 cm.",
    "The cuff, 31.0 cm, is wider than the upper arm, 30.0 cm.",
    "The sleeve seam, 9.9 cm, isn't at least 4 cm longer than its rib, 6.0 cm.",
  ]

  design.cut.sleeve = :drop
  said = reasons(design, Outcome(design, :m))
  expect said.size == 6
  expect said[0]
    == "The neck width, 22.0 cm, isn't at least 6 cm narrower than half the knitted chest of 54.5 cm."
  expect said[5] == "The drop sleeve's upper arm, 30.0 cm, isn't twice the armhole depth, 20.0 cm."
}
