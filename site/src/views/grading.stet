// Every size side by side.
import fields
import extra/data_table
import ../rules/ledger { Ledger }
import ../rules/report { Report }
import ../rules/sweater { Piece }
import ../studio
import ../wording { account, cm, signed_cm }

// What one size has on one line of the table.
pub data Entry { title: Text, figure: Text, detail: Text, is_flagged: Bool = false }

pub data Line { title: Text, place: Int }
pub Line is fields.Fields

fn entries(report: Report) -> List<Entry> {
  measured = report.readings.map(reading => Entry {
    title: reading.measure.label,
    figure: cm(reading.knitted),
    detail: signed_cm(reading.difference()),
    is_flagged: report.misses.has(reading)
      or (reading.measure == :chest and not report.twins.is_empty()),
  })

  panels = Piece.all.map(piece => Entry {
    title: piece.label,
    figure: "{report.sweater.panel(piece).rows.size} rows",
    detail: account(Ledger(report.sweater.panel(piece))),
  })

  if report.sweater.pattern.motif.is_blank() { return measured + panels }
  [repeats(report)] + measured + panels
}

fn repeats(report: Report) -> Entry {
  figure = if not report.motif_fits() {
    "Doesn't fit"
  } else if report.sweater.pattern.motif.has_repeat() {
    "{report.sweater.motif.repeats} repeats"
  } else {
    "Fits"
  }

  Entry { title: "Motif", figure, detail: "", is_flagged: not report.motif_fits() }
}

pub view Grading() {
  live by_size = Map.of(studio.reports, report => ("{report.sweater.size.label}", entries(report)))
  live titles = @by_size[studio.design.smallest.label].map(entry => entry.title)
  live lines = List.filled_by(@titles.size, place => Line { title: @titles[place], place })
  live columns = [data_table.column("title", "Size", sortable: false)]
    + @by_size.keys().map(size => data_table.column(size, size, numeric: true, has_data: false))
  live table = data_table.table(@lines, line => line.title, @columns)

  <data_table.Table table={@table} label="All sizes" class="grading pin-first" cards={false}>
    view cell(line, field) {
      entry = @by_size.get(field)?.get(line.place)
      if entry is some(shown) {
        <span
          class="entry"
          class.flagged={shown.is_flagged}
          class.panel={line.place >= @lines.size - Piece.all.size}
        >
          <span>{shown.figure}</span> " " <small>{shown.detail}</small>
        </span>
      } else {
        {line.title}
      }
    }
  </data_table.Table>
  <p class="muted">
    "Measurements are in cm as knitted, each with its difference from what was intended. "
    "Under a panel's rows are its stitches: starting + increased − decreased = finishing."
  </p>
}
