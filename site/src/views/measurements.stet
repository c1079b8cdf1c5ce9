// How the size on show compares with what was intended.
import fields
import extra/data_table
import ../rules/design { Design }
import ../rules/remedies
import ../rules/report { Report }
import ../studio
import ../wording {
  advice, chest_warnings, cm, explanation, knitted_verdict, rib_lines, rib_warnings, signed_cm,
  title_of,
}

pub data Line {
  measure: Text,
  intended: Text,
  knitted: Text,
  difference: Text,
  is_miss: Bool,
  is_buyers: Bool,
}

pub Line is fields.Fields

fn lines(design: Design, report: Report) -> List<Line> {
  report.readings.map(reading => Line {
    measure: title_of(design, reading.measure),
    intended: cm(reading.intended),
    knitted: cm(reading.knitted),
    difference: signed_cm(reading.difference()),
    is_miss: report.misses.has(reading),
    is_buyers: design.buyer.figure(report.sweater.size, reading.measure) is not none,
  })
}

pub view Measurements(report: Report) {
  live columns = [
    data_table.column("measure", "In cm", sortable: false, cell_class: "wrap"),
    data_table.column("intended", "Intended", sortable: false, numeric: true),
    data_table.column("knitted", "Knitted", sortable: false, numeric: true),
    data_table.column("difference", "Out by", sortable: false, numeric: true),
  ]
  live table = data_table.table(lines(studio.design, report), line => line.measure, @columns)

  <data_table.Table table={@table} label="Measurements" cards={false} class="measurements">
    view cell(line, field) {
      if field == "intended" and line.is_buyers { <small class="buyers">"buyer's "</small> }
      <span class.flagged={line.is_miss}>{@table.cell_text(line, field)}</span>
    }
  </data_table.Table>
}

pub view RibDepths(report: Report) {
  ribs = rib_lines(studio.design, report.sweater)

  if not ribs.is_empty() {
    <div class="ribs">
      for line in ribs { <p>{line}</p> }
      for warning in rib_warnings(studio.design, report.sweater) {
        <p class="flagged">{warning}</p>
      }
    </div>
  }
}

pub view Verdict(report: Report) {
  <div class="alert size-verdict" class.warning={report.is_flagged()} role="status">
    <div>
      <strong>"{report.sweater.size.label}: {knitted_verdict(report)}"</strong>
      <p>{explanation(studio.design, report)}</p>
      for warning in chest_warnings(report) { <p class="flagged">{warning}</p> }
      if report.is_flagged() { <Remedies/> }
    </div>
  </div>
}

pub view Remedies() {
  live found = remedies.for_design(studio.design)

  <div class="row remedies">
    if not @found.is_empty() {
      "To fit every size:"
    } else if studio.design.buyer.filled_cells() > 0 {
      "No small change fits every size. Check the buyer's spec, or try a smaller motif or a finer yarn."
    } else {
      "No small change fits every size. Try a smaller motif or a finer yarn."
    }
    for at, remedy in @found key at {
      <button
        type="button"
        class="small"
        on.click={studio.change(it => it = remedy.applied_to(it))}
      >
        {advice(remedy)}
      </button>
    }
  </div>
}
