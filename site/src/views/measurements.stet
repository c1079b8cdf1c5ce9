// How the size on show compares with what was intended.
import fields
import extra/data_table
import ../rules/report { Report }
import ../studio
import ../wording { cm, explanation, signed_cm, verdict }

pub data Line { measure: Text, intended: Text, knitted: Text, difference: Text, is_miss: Bool }
pub Line is fields.Fields

fn lines(report: Report) -> List<Line> {
  report.readings.map(reading => Line {
    measure: reading.measure.label,
    intended: cm(reading.intended),
    knitted: cm(reading.knitted),
    difference: signed_cm(reading.difference()),
    is_miss: report.misses.has(reading),
  })
}

pub view Measurements() {
  live columns = [
    data_table.column("measure", "In cm", sortable: false),
    data_table.column("intended", "Intended", sortable: false, numeric: true),
    data_table.column("knitted", "Knitted", sortable: false, numeric: true),
    data_table.column("difference", "Out by", sortable: false, numeric: true),
  ]
  live table = data_table.table(lines(studio.report), line => line.measure, @columns)

  <data_table.Table table={@table} label="Measurements" cards={false} class="measurements">
    view cell(line, field) {
      <span class.flagged={line.is_miss}>{@table.cell_text(line, field)}</span>
    }
  </data_table.Table>
}

pub view Verdict() {
  report = studio.report

  <div class="alert size-verdict" class.warning={report.is_flagged()} role="status">
    <div>
      <strong>"{report.sweater.size.label}: {verdict(report)}"</strong>
      <p>{explanation(studio.design, report)}</p>
    </div>
  </div>
}
