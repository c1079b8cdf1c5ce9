// What a size comes to: a sweater and its report, or the clashes that keep it from being knitted.
import ./design { Design }
import ./figures { Clash }
import ./report { Report }
import ./sizes { BodySize }
import ./sweater { can_knit, clashes_of }

pub type Outcome {
  pub readonly size: BodySize,
  pub readonly clashes: List<Clash>,
  pub readonly report: Report?,
}
  // A size has either rows or a reason to have none, and never both.
  claim (@report is none) == not @clashes.is_empty()

pub fn Outcome.new(design: Design, size: BodySize) -> Outcome {
  claim never panics
  claim terminates
  claim result.size == size
  claim result.clashes == clashes_of(design, design.pattern.motif.repeat_width(), size)
  claim (result.report is not none) == can_knit(design, size)
  claim if result.report is some(report) { report == Report(design, size) }

  clashes = clashes_of(design, design.pattern.motif.repeat_width(), size)
  Outcome { size, clashes, report: if clashes.is_empty() { Report(design, size) } else { none } }
}

pub fn Outcome.is_flagged(self) -> Bool { @report?.is_flagged() else true }
