// Every size side by side.
import fields
import extra/data_table
import ../rules/design { Design }
import ../rules/ledger { Ledger }
import ../rules/outcome { Outcome }
import ../rules/report { Report }
import ../rules/sweater { Piece }
import ../studio
import ../wording { account, cm, signed_cm, title_of, verdict }
import ./clashes { AllClashes }

// What one size has on one line of the table. `buyers` is the buyer's figure, in millimeters.
pub data Entry { figure: Text, detail: Text = "", buyers: Int? = none, is_flagged: Bool = false }

pub data Line { title: Text, place: Int }
pub Line is fields.Fields

fn titles(design: Design) -> List<Text> {
  motif: List<Text> = if design.pattern.motif.is_blank() { [] } else { ["Motif"] }
  motif + design.cut.measures().map(it => title_of(design, it)) + Piece.all.map(it => "{it.label}")
}

// There's one for each title.
fn entries(design: Design, outcome: Outcome) -> List<Entry> {
  report = outcome.report else {
    blanks = List.filled(titles(design).size - 1, Entry { figure: "—" })
    return [Entry { figure: verdict(outcome), is_flagged: true }] + blanks
  }

  measured = report.readings.map(reading => Entry {
    figure: cm(reading.knitted),
    detail: signed_cm(reading.difference()),
    buyers: design.buyer.figure(outcome.size, reading.measure),
    is_flagged: report.misses.has(reading)
      or (reading.measure == :chest and report.is_chest_misgraded()),
  })

  panels = Piece.all.map(piece => Entry {
    figure: "{report.sweater.panel(piece).rows.size} rows",
    detail: account(Ledger(report.sweater.panel(piece))),
  })

  if design.pattern.motif.is_blank() { return measured + panels }
  [repeats(report)] + measured + panels
}

fn repeats(report: Report) -> Entry {
  figure = if not report.motif_fits() {
    "Doesn't fit"
  } else if report.sweater.pattern.motif.has_repeat() {
    "{report.sweater.repeat_fit.repeats} repeats"
  } else {
    "Fits"
  }

  Entry { figure, is_flagged: not report.motif_fits() }
}

pub view Grading() {
  live by_size = Map.of(studio.outcomes, it => ("{it.size.label}", entries(studio.design, it)))
  live headings = titles(studio.design)
  live lines = List.filled_by(@headings.size, place => Line { title: @headings[place], place })
  live columns = [data_table.column("title", "Size", sortable: false)]
    + @by_size.keys().map(size => data_table.column(size, size, numeric: true, has_data: false))
  live table = data_table.table(@lines, line => line.title, @columns)

  <data_table.Table table={@table} label="All sizes" class="grading pin-first" cards={false}>
    view cell(line, field) {
      entry = @by_size.get(field)?.get(line.place)
      if entry is some(shown) {
        <span
          class="entry"
          class.flagged={shown.is_flagged}
          class.panel={line.place >= @lines.size - Piece.all.size}
        >
          <span>{shown.figure}</span> " " <small>{shown.detail}</small>
        </span>
        if shown.buyers is some(given) { <small class="buyers">"buyer's {cm(given)}"</small> }
      } else {
        {line.title}
      }
    }
  </data_table.Table>
  <p class="muted">
    "Measurements are in cm as knitted, each with its difference from what was intended. "
    "Under a panel's rows are its stitches: starting + increased − decreased = finishing."
  </p>
  <AllClashes/>
}
