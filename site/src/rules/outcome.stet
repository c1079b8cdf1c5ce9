// What a size comes to: a sweater and its report, or the clashes that keep it from being knitted.
import ./chests { Chests, can_knit }
import ./design { Design }
import ./figures { Clash, Figures }
import ./report { Report }
import ./sizes { BodySize, Cut, Measure }

pub type Outcome {
  pub readonly size: BodySize,
  pub readonly clashes: List<Clash>,
  pub readonly report: Report?,
}
  // A size has either rows or a reason to have none, and never both.
  claim (@report is none) == not @clashes.is_empty()

pub fn Outcome.new(design: Design, size: BodySize) -> Outcome {
  claim never panics
  claim terminates
  claim result.size == size
  claim result.clashes == Chests(design).clashes(size)
  claim (result.report is not none) == can_knit(design, size)
  claim if result.report is some(report) { report == Report(design, size) }

  clashes = Chests(design).clashes(size)
  Outcome { size, clashes, report: if clashes.is_empty() { Report(design, size) } else { none } }
}

pub fn Outcome.is_flagged(self) -> Bool { @report?.is_flagged() else true }

// A size that isn't flagged is within tolerance of each of the buyer's figures that counts.
pub proof fn meets_the_buyers_spec(design: Design, size: BodySize, measure: Measure) {
  require measure != :shoulders or design.cut.sleeve == :set_in
  require can_knit(design, size) and not Report(design, size).is_flagged()

  spec readings = Report(design, size).readings
  spec allowed = design.buyer.tolerances.get(measure) else design.tolerance
  claim readings.map(it => it.measure).has(measure)
  claim every reading in readings {
    if reading.measure == measure and design.buyer.figures.get((size, measure)) is some(figure) {
      (reading.knitted - figure.units).abs() <= allowed.units
    }
  }
}

// The page's own figures never clash, whatever the tolerances are.
pub proof fn own_figures_can_be_knitted(design: Design, size: BodySize) {
  require every measure: Measure { not design.buyer.figures.has((size, measure)) }
  claim can_knit(design, size)

  spec figures = Figures(design, size)
  spec chest = Chests(design).knitted(size)
  prove every measure: Measure { figures.of(measure) == design.cut.own_figure(size, measure) }
  prove chest >= design.cut.own_figure(size, :chest) - 100
  proof size_chart_agrees(figures, design.cut, size, chest)
}

proof fn size_chart_agrees(figures: Figures, cut: Cut, size: BodySize, chest: Int) {
  require Measure.all.all(measure => figures.of(measure) == cut.own_figure(size, measure))
  require figures.cuff_rib <= figures.sleeve - 40
  require chest >= cut.own_figure(size, :chest) - 100
  claim figures.agree(cut, chest)
}
