import ./gauge { Gauge }
import ./motif { Motif }
import ./samples { Choices, easy_design, runs_on_unbroken }
import ./sizes { Cut }

test "a set-in M is measured from its stitches and rows" {
  report = Report(easy_design(Cut { sleeve: :set_in }), :m)
  expect report.readings.map(it => it.knitted) == [1040, 620, 400, 216, 170, 84, 360, 210, 452]
  expect report.readings.map(it => it.difference()) == [0, 0, 0, 1, 0, -1, 5, 0, 2]
}

test "a raglan's length and neck depth include half the top of its sleeve" {
  report = Report(easy_design(Cut { sleeve: :raglan }), :m)
  expect report.reading(:length).knitted == 149 * 4 + 25
  expect report.reading(:neck_depth).knitted == 15 * 4 + 25
}

test "the sizes that are more than 25 mm from a multiple of 120 are flagged" {
  // The chests are 880, 960, 1040, 1120, 1220, 1320 and 1420.
  design = easy_design(Cut {})
  expect design.sizes().filter(size => Report(design, size).is_flagged()) == [:xs, :m, :l]
  expect design.sizes().map(size => Report(design, size).reading(:chest).difference())
    == [0, 0, 0, 0, -20, 0, 20]
}

test "a motif that's charted three times over fits wherever one of it does" {
  var design = easy_design(Cut {})
  design.pattern.motif = Motif { picture: ["#...#...#..."] }

  // 104 stitches on each panel are 26 of the dots, and exactly the chest.
  report = Report(design, :m)
  expect report.reading(:chest).difference() == 0 and not report.is_flagged()
}

test "the chest is the nearest at which the yarns run on, and is flagged if that's too far" (
  choices: Choices,
  copies: u8,
  size: BodySize,
) {
  design = choices.tiled(1 + copies % 4)
  if not design.pattern.motif.has_repeat() { return }
  chest = design.intended(size, :chest)
  nearest = List
      .filled_by(400, reach => reach)
      .filter(reach => runs_on_unbroken(design.pattern.motif, reach))
      .map(reach => (design.gauge.width_of(4 * reach) - chest).abs())
      .min()
    else panic("some width always runs on")

  report = Report(design, size)
  expect report.is_motif_cut == (nearest > design.tolerance.units)
  if report.is_motif_cut { return }
  expect runs_on_unbroken(design.pattern.motif, report.sweater.front.widest_row().reach)
  expect report.reading(:chest).difference().abs() == nearest
}

// A cropped XS has 23 of these rows between its rib and its underarm.
fn cramped(motif: Motif) -> Report {
  var design = easy_design(Cut { fit: :relaxed, body_length: :cropped })
  design.gauge.rows = 14
  design.pattern.placement = :band
  design.pattern.motif = motif
  Report(design, :xs)
}

test "a size that's too short for the motif is flagged, unless the chart is blank" {
  expect not cramped(Motif { picture: List.filled(23, "#.") }).is_flagged()
  expect cramped(Motif { picture: List.filled(24, "#.") }).is_flagged()
  expect cramped(Motif { picture: List.filled(24, "oo") }).is_flagged()
  expect not cramped(Motif { picture: List.filled(24, "..") }).is_flagged()
}

test "a motif that's said to fit has every line below the underarm of each panel" (
  choices: Choices,
  size: BodySize,
) {
  // The loosest tolerance leaves the height as the usual reason for a motif not to fit.
  report = Report(Choices { ..choices, tolerance: 10 }.design(), size)
  if report.is_motif_cut or report.sweater.pattern.motif.is_blank() { return }
  has_every_line = [report.sweater.front, report.sweater.back, report.sweater.sleeve].all(
    panel => List
      .filled_by(choices.height, line => line)
      .all(line => panel.rows[..panel.underarm].any(row => row.course == :motif(line)))
  )
  expect report.motif_fits() == has_every_line
}

test "with no motif, a tight tolerance flags only the measurements that miss it" {
  var design = easy_design(Cut { sleeve: :set_in })
  design.pattern.motif = Motif { picture: [".".repeat(12)] }
  design.tolerance = 0.2
  report = Report(design, :m)
  expect report.is_flagged() and not report.is_motif_cut
  expect report.misses.map(it => it.measure) == [:upper_arm]
}

test "with no motif, rounding is the only difference" (cut: Cut, gauge: Gauge, size: BodySize) {
  var design = Design { cut, gauge }
  design.pattern.motif = Motif { picture: [".."] }
  for reading in Report(design, size).readings {
    most = match reading.measure {
      :chest => gauge.width_of(2)
      :shoulders | :neck_width | :upper_arm | :cuff => gauge.width_of(1)
      :length | :armhole | :neck_depth | :sleeve => (gauge.height_of(1) + 1) / 2
    }

    expect reading.difference().abs() <= most
  }
}
