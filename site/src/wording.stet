// How lengths and flags are put into words.
import ./rules/buyer_spec { Refusal }
import ./rules/chests { Chests, can_knit }
import ./rules/design { Design }
import ./rules/figures { Clash, Figures, above_cuff, below_armhole, beside_neck }
import ./rules/gauge { Count, Gauge, Tenths }
import ./rules/ledger { Ledger }
import ./rules/outcome { Outcome }
import ./rules/remedies { Remedy }
import ./rules/replacement { Replacement }
import ./rules/report { Report }
import ./rules/ribs { Rib }
import ./rules/sizes { BodySize, Measure, SleeveStyle }
import ./rules/sweater { Sweater }

pub fn cm(millimeters: Int) -> Text { "{Tenths.units(millimeters)}" }

pub fn signed_cm(millimeters: Int) -> Text {
  sign = if millimeters > 0 { "+" } else if millimeters < 0 { "−" } else { "" }
  "{sign}{cm(millimeters.abs())}"
}

// A measurement's name, with its tolerance if the buyer's spec gives one.
pub fn title_of(design: Design, measure: Measure) -> Text {
  allowed = design.buyer.tolerances.get(measure).map(it => " ±{it}") else ""
  "{measure.label}{allowed}"
}

pub fn account(ledger: Ledger) -> Text {
  "{ledger.starting} + {ledger.increases} − {ledger.decreases} = {ledger.finishing}"
}

pub fn advice(remedy: Remedy) -> Text {
  match remedy {
    :allow(tolerance) => "Allow ±{tolerance} cm"
    :knit_at(density) => "Knit at {density} stitches"
    :widen_repeat(width) => "Widen the repeat to {width}"
  }
}

pub fn spec_summary(design: Design) -> Text {
  filled = design.buyer.filled_cells()
  hidden = design.buyer.figures.count((place, _) => not design.sizes().has(place.0))
  outside = if hidden > 0 { ", {hidden} of them outside the range of sizes" } else { "" }
  "The buyer's spec has {filled.with_noun("cell", "cells")} filled{outside}."
}

pub fn complaint(refusal: Refusal) -> Text {
  match refusal {
    :not_allowed(cell) => {
      name = match cell.column {
        :size(size) => "{size.label}'s {in_a_sentence(cell.measure)}"
        :tolerance => "The tolerance for {in_a_sentence(cell.measure)}"
      }

      (least, most) = cell.limits()
      "{name} must be {cm(least).replace(".0", "")} to {cm(most).replace(".0", "")} cm, with one decimal at most."
    }
    :over_the_names => "The first cell of each line falls outside the table, on the names of the measurements. Choose a cell to the right of those."
    :too_wide(line, cell) => "Line {line} of the paste falls outside the table from cell {cell} on, past the tolerance column."
    :too_long(line) =>
      "The paste falls outside the table from line {line} on, below the sleeve seam."
  }
}

pub fn rib_complaint(rib: Rib) -> Text {
  "{rib.label} must be 1 to 15 cm, with one decimal at most."
}

pub fn no_room_to_set_aside(replacement: Replacement) -> Text {
  instead = match replacement {
    :linked_design(_) => "the link wasn't opened"
    :set_aside_design(_) => "the other wasn't opened"
    :ready_made_chart(_) => "its chart was kept"
    :empty_spec => "its spec was kept"
  }

  "There's no room to set your design aside, so {instead}."
}

pub fn verdict(outcome: Outcome) -> Text {
  claim (result == "Fits") == not outcome.is_flagged()
  claim (result == "Can't be knitted") == not outcome.clashes.is_empty()
  claim if outcome.report is some(report) { result == knitted_verdict(report) }

  knitted_verdict(outcome.report else return "Can't be knitted")
}

pub fn knitted_verdict(report: Report) -> Text {
  claim (result == "Fits") == not report.is_flagged()
  claim (result == "Motif doesn't fit")
    == (report.is_motif_cut or report.is_body_too_short or report.is_sleeve_too_short)
  claim (result == "Out of tolerance") == (report.motif_fits() and not report.misses.is_empty())
  claim (result == "Same chest")
    == (report.motif_fits() and report.misses.is_empty() and not report.twins.is_empty())
  claim (result == "Out of order")
    == (report.motif_fits()
      and report.misses.is_empty()
      and report.twins.is_empty()
      and not report.out_of_order.is_empty())

  if not report.motif_fits() { return "Motif doesn't fit" }
  if not report.misses.is_empty() { return "Out of tolerance" }
  if not report.twins.is_empty() { return "Same chest" }
  if report.out_of_order.is_empty() { "Fits" } else { "Out of order" }
}

pub fn chest_warnings(report: Report) -> List<Text> {
  claim never panics
  claim result.is_empty() == not report.is_chest_misgraded()

  smaller = report.out_of_order.filter(it => Int(it) < Int(report.sweater.size))
  larger = report.out_of_order.filter(it => Int(it) >= Int(report.sweater.size))
  compared("the same as", report.twins)
    + compared("smaller than", smaller)
    + compared("larger than", larger)
}

fn compared(how: Str, sizes: [BodySize]) -> List<Text> {
  claim never panics
  claim result.is_empty() == sizes.is_empty()

  if sizes.is_empty() { return [] }
  ["Its chest comes out {how} in size {sizes.map(it => "{it.label}").join(" and ")}."]
}

// What each rib that has a chosen depth comes out at.
pub fn rib_lines(design: Design, sweater: Sweater) -> List<Text> {
  claim never panics

  Rib.all
    .filter(rib => design.cut.ribs.get(rib) is not none)
    .map(rib => rib_line(design.gauge, sweater, rib))
}

fn rib_line(gauge: Gauge, sweater: Sweater, rib: Rib) -> Text {
  claim never panics

  rows = sweater.rib_rows(rib)
  "{rib.label}: {cm(gauge.height_of(rows))} cm ({rows.with_noun("row", "rows")})"
}

// The depth that's shown for a rib is the one that its rows make, on every panel that has it.
pub proof fn shows_the_knitted_rib(design: Design, size: BodySize, rib: Rib, rows: Count) {
  require can_knit(design, size)

  spec sweater = Sweater(design, size)
  spec is_knitted = match rib {
    :hem => sweater.front.has_rib(rows) and sweater.back.has_rib(rows)
    :cuff => sweater.sleeve.has_rib(rows)
  }

  claim is_knitted == (rows == sweater.rib_rows(rib))
  claim if is_knitted {
    rib_line(design.gauge, sweater, rib)
      == "{rib.label}: {cm(design.gauge.height_of(rows))} cm ({rows.with_noun("row", "rows")})"
  }
}

pub fn rib_warnings(design: Design, sweater: Sweater) -> List<Text> {
  claim never panics

  Rib.all
    .filter(rib => sweater.rib_rows(rib) < design.gauge.rows_in(design.cut.rib_depth(rib)))
    .map(rib => no_room_for(rib, design.cut.rib_depth(rib)))
}

fn no_room_for(rib: Rib, depth: Int) -> Text {
  end = match rib {
    :hem => "at the underarm"
    :cuff => "about {above_cuff / 10} cm below the underarm"
  }

  "This size has no room for a {rib.label.lower_ascii()} of {cm(depth)} cm, so it stops {end}."
}

pub fn reasons(design: Design, outcome: Outcome) -> List<Text> {
  claim never panics
  claim result.size == outcome.clashes.size

  outcome.clashes.map(clash => reason(design, outcome.size, clash))
}

fn reason(design: Design, size: BodySize, clash: Clash) -> Text {
  claim never panics

  figures = Figures(design, size)
  chest = Chests(design).knitted(size)
  half_chest = "half the knitted chest of {cm(chest)} cm"
  armhole = "the armhole depth, {cm(figures.armhole)} cm"
  shoulders = "shoulders, {cm(figures.shoulders)} cm"
  upper_arm = "upper arm, {cm(figures.upper_arm)} cm"
  across = if design.cut.sleeve == :set_in { "the {shoulders}" } else { half_chest }
  match clash {
    :wide_shoulders => "The {shoulders}, are wider than {half_chest}."
    :wide_neck => "The neck width, {cm(figures.neck_width)} cm, isn't at least {beside_neck / 10} cm narrower than {across}."
    :deep_neck => "The neck depth, {cm(figures.neck_depth)} cm, is more than {armhole}."
    :short_body => "The body length, {cm(figures.length)} cm, isn't at least {below_armhole / 10} cm more than {armhole}."
    :wide_cuff => "The cuff, {cm(figures.cuff)} cm, is wider than the {upper_arm}."
    :short_sleeve => "The sleeve seam, {cm(figures.sleeve)} cm, isn't at least {above_cuff / 10} cm longer than its rib, {cm(figures.cuff_rib)} cm."
    :unmatched_drop => "The drop sleeve's {upper_arm}, isn't twice {armhole}."
  }
}

// Says how a size's own motif and measurements fit, or why they don't.
pub fn explanation(design: Design, report: Report) -> Text {
  claim never panics

  fit = report.sweater.repeat_fit
  repeat = design.pattern.motif.repeat_width()
  var sentences = List<Text>()
  if design.pattern.motif.has_repeat() and repeat < design.pattern.motif.width() {
    sentences.push("The chart repeats every {repeat} stitches.")
  }

  if report.is_body_too_short {
    sentences.push(
      "The motif has {design.pattern.motif.height()} lines, and there are only {report.sweater.front.rows_in(:body)} rows from the rib to the underarm, so its band round the chest is left out."
    )
  }

  if report.is_sleeve_too_short {
    sentences.push(
      "The motif has {design.pattern.motif.height()} lines, and the sleeve has only {report.sweater.sleeve.rows_in(:body)} rows from its rib to the underarm, so its band round the sleeve is left out."
    )
  }

  if report.is_motif_cut {
    sentences.push(
      "The nearest whole number of repeats, {fit.repeats}, would put the chest {signed_cm(fit.miss)} cm out, and {limit(design, :chest)} is allowed."
    )
    sentences.push(
      if 2 * fit.reach % repeat == 0 {
        "No other width is nearer, so the repeats stay whole."
      } else {
        "The size is kept instead, so the side seams cut the motif."
      }
    )
  } else if not report.is_body_too_short and design.pattern.motif.has_repeat() {
    sentences.push(
      "The front and the back each have {fit.repeats} whole repeats, which meet at the side seams."
    )
  }

  for miss in report.misses {
    sentences.push(
      "{miss.measure.label}: {signed_cm(miss.difference())} cm is outside {limit(design, miss.measure)}."
    )
  }

  if report.motif_fits() and report.misses.is_empty() {
    sentences.push("Every measurement is within {limits(design)}.")
  }

  sentences.join(" ")
}

fn limit(design: Design, measure: Measure) -> Text { "±{design.tolerance_for(measure)} cm" }

// Each tolerance that counts for this cut, with the general one last.
fn limits(design: Design) -> Text {
  measures = design.cut.measures()
  own = measures.filter(it => design.buyer.tolerances.has(it))
  if own.is_empty() { return "±{design.tolerance} cm" }
  named = own.map(it => "{limit(design, it)} for {in_a_sentence(it)}").join(", ")
  rest = if own.size < measures.size { ", and ±{design.tolerance} cm for the rest" } else { "" }
  "its tolerance: {named}{rest}"
}

fn in_a_sentence(measure: Measure) -> Text { measure.label.lower_ascii() }

pub fn making_up(style: SleeveStyle) -> Text {
  sleeves = match style {
    :raglan => "Link the raglans row for row from the underarm."
    :set_in => "Join the shoulders. Link each cap row for row from the underarm, and sew its top along the rest of the armhole."
    :drop => "Join the shoulders. Sew the top of each sleeve along the armhole, where its stripes cross the body's."
  }

  "{sleeves} Close the side and sleeve seams half a stitch in, and link on the neckband."
}
