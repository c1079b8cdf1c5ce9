// The files that go to the factory floor, with every row of every panel and size.
import csv
import ./instructions { Instruction }
import ./rules/design { Design }
import ./rules/ledger { Ledger }
import ./rules/motif { Motif, Yarn }
import ./rules/outcome { Outcome }
import ./rules/report { Reading, Report }
import ./rules/sizes { BodySize }
import ./rules/sweater { Piece }
import ./wording {
  account, chest_warnings, cm, explanation, making_up, reasons, rib_lines, rib_warnings, signed_cm,
  verdict,
}

const headings: List<Text> = [
  "Row", "Knit", "Left edge", "Neck", "Right edge", "Needles", "Stitches",
]

const widths = [5, 31, 11, 21, 11, 20, 8]

fn cells(line: Instruction) -> List<Text> {
  [line.row, line.knit, line.left, line.neck, line.right, line.needles, "{line.stitches}"]
}

// Each row has its size's verdict, so that a flag survives any sorting or filtering.
pub fn spreadsheet(design: Design) -> Text {
  claim never panics

  var writer = csv.Writer.for_people(',')
  writer.write_row(["Size", "Verdict", "Panel"] + headings)
  for size in design.sizes() {
    outcome = Outcome(design, size)
    report = outcome.report else {
      writer.write_row([size.label, verdict(outcome)] + List.filled(1 + headings.size, Text()))
      continue
    }

    for piece in Piece.all {
      place: List<Text> = [size.label, verdict(outcome), piece.label]
      for line in instructions.for_piece(report.sweater, piece) {
        writer.write_row(copy place + cells(line))
      }
    }
  }

  // Excel needs this mark to read the file as UTF-8.
  "\u{feff}{writer.take_text()}"
}

pub fn knitting_sheet(design: Design) -> Text {
  claim never panics

  var parts: List<Text> = [
    summary(design),
    chart(design.pattern.motif),
    instructions.key,
    making_up(design.cut.sleeve),
  ]
  for size in design.sizes() {
    outcome = Outcome(design, size)
    var heading = "==== Size {size.label}: {verdict(outcome)} ====\n"
    report = outcome.report else {
      parts.push(heading + reasons(design, outcome).join("\n"))
      continue
    }

    for warning in chest_warnings(report) { heading.add("{warning}\n") }
    parts.push(heading + explanation(design, report))
    parts.push(measurements(design, report))
    for piece in Piece.all { parts.push(panel_rows(report, piece)) }
  }

  parts.join("\n\n") + "\n"
}

fn summary(design: Design) -> Text {
  cut = design.cut
  yarns = Yarn.all.map(yarn => "{yarn.letter} {design.colors.color_of(yarn)}")
  """
    KNITTING SHEET
    Body: {cut.fit.label}, {cut.body_length.label}
    Neckline: {cut.neckline.label}
    Sleeve: {cut.sleeve.label}, {cut.sleeve_length.label}
    Gauge: {design.gauge.stitches} stitches and {design.gauge.rows} rows in 10 cm
    Yarns: {yarns.join(", ")}
    """
}

fn chart(motif: Motif) -> Text {
  var text = "Chart, with stitch 1 on the left"
  for line in reverse 0..motif.height() {
    letters = List.filled_by(motif.width(), column => "{motif.yarn_at(line, column).letter}")
    text.add("\nLine {"{line + 1}".pad_end(3)} {letters.join(" ")}")
  }

  text
}

fn measurements(design: Design, report: Report) -> Text {
  measured = report.readings.map(reading => measurement(design, report.sweater.size, reading))
  (measured + rib_lines(design, report.sweater) + rib_warnings(design, report.sweater)).join("\n")
}

fn measurement(design: Design, size: BodySize, reading: Reading) -> Text {
  allowed = design.buyer.tolerances.get(reading.measure).map(it => ", ±{it} allowed") else ""
  whose = if design.buyer.figure(size, reading.measure) is none { "" } else { "the buyer's " }
  comparison = "{signed_cm(reading.difference())} from {whose}{cm(reading.intended)}{allowed}"
  "{reading.measure.label}: {cm(reading.knitted)} cm ({comparison})"
}

fn panel_rows(report: Report, piece: Piece) -> Text {
  panel = report.sweater.panel(piece)
  rows = instructions.for_piece(report.sweater, piece).map(line => in_columns(cells(line)))
  """
    {report.sweater.size.label} {piece.label}, knit {piece.copies}
    Starting + increased − decreased = finishing: {account(Ledger(panel))}
    {in_columns(headings)}
    {rows.join("\n")}
    """
}

fn in_columns(texts: [Text]) -> Text {
  List.filled_by(texts.size, at => texts[at].pad_end(widths[at])).join(" ").trim()
}
