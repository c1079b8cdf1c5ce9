// The table where the buyer's measurements and tolerances are typed or pasted.
import fields
import icons { Icon }
import extra/data_table
import extra/data_table/grid
import widgets/toasts
import ../rules/buyer_spec { Cell, Column }
import ../rules/design { Design }
import ../rules/sizes { BodySize, Measure }
import ../studio
import ../wording { cm, complaint }
import ./clashes { AllClashes }

// The grid edits a record's fields, so there's one for each size, by its name.
pub data Line {
  measure: Measure,
  xs: Text,
  s: Text,
  m: Text,
  l: Text,
  xl: Text,
  xxl: Text,
  xxxl: Text,
  tolerance: Text,
}

pub Line is fields.Fields

fn line_for(design: Design, measure: Measure) -> Line {
  columns = BodySize.all.map(size => Column.size(size)) + [Column.tolerance]
  [xs, s, m, l, xl, xxl, xxxl, tolerance] = columns.map(
    column => design.buyer.get(Cell { measure, column }).map(it => "{it}") else ""
  ) else panic("there are seven sizes")
  Line { measure, xs, s, m, l, xl, xxl, xxxl, tolerance }
}

fn cell_at(line: Line, field: Str) -> Cell {
  Cell {
    measure: line.measure,
    column: BodySize.from_name(field).map(it => Column.size(it)) else :tolerance,
  }
}

fn column(field: Str, label: Str, width: data_table.Width) -> data_table.Column {
  data_table.column(field, label, sortable: false, width: width, numeric: field != "measure")
}

pub view BuyerTable() {
  <div class="stack">
    <Grid/>
    <p class="muted">
      "Figures are finished centimeters, and a faint one is the page's own. "
      "Shoulders count only with a set-in sleeve."
    </p>
    <div><AllClashes/></div>
  </div>
}

// grid.Grid would say that it had changed cells that were refused, so this has its own frame.
view Grid() {
  live lines = Measure.all.map(measure => line_for(studio.design, measure))
  live columns = [column("measure", "In cm", 140)]
    + studio.design.sizes().map(size => column(size.name, size.label, 72))
    + [column("tolerance", "Tolerance, ±", 110)]
  live table = data_table.table(@lines, line => line.measure.name, @columns, is_paged: false)
  live cursor =
    grid.cursor(@table, can_edit: (_, field) => field != "measure", on.edit: keep(value))

  fn keep(changes: [grid.Edit<Line>]) {
    entries = changes.flat_map(
      change => change.fields.map(
        field => (cell_at(change.after, field), @table.cell_text(change.after, field))
      )
    )
    for refusal in studio.fill(entries) { toasts.show(complaint(refusal), kind: :error) }
  }

  <div
    class="data-table data-grid pin-first buyer-table"
    style.max-width="{data_table.total_width(@columns) + 24}px"
  >
    <table
      id={@cursor.id}
      class="table-fixed"
      style.min-width="{data_table.total_width(@columns)}px"
      role="grid"
      tabindex="0"
      aria-label="Buyer's measurements"
      aria-multiselectable="true"
      aria-activedescendant={@cursor.cell.map(cell => @cursor.id_of(cell))}
      on.keydown={_ = @cursor.press(event)}
      on.pointerup={@cursor.end_drag()}
    >
      <thead>
        <tr>
          for index, heading in @columns key heading.field {
            <data_table.Header table={@table} index={index} column={heading}/>
          }
        </tr>
      </thead>
      <tbody>
        for index in 0..@lines.size {
          row = @table.row_at(index) else continue
          <grid.GridRow table={@table} cursor={@cursor} index={index} row={row} cell={Contents}>
            view editor(editing) { <grid.Editor cursor={@cursor} editing={editing}/> }
          </grid.GridRow>
        }
      </tbody>
    </table>
  </div>
}

view Contents(line: Line, field: Text) {
  if field != "measure" {
    <Figure cell={cell_at(line, field)}/>
  } else if studio.design.cut.measures().has(line.measure) {
    {line.measure.label}
  } else {
    <span class="muted">"{line.measure.label} " <small>"(unused)"</small></span>
  }
}

view Figure(cell: Cell) {
  design = studio.design
  given = design.buyer.get(cell)
  own = match cell.column {
    :size(size) => design.own_figure(size, cell.measure)
    :tolerance => design.tolerance.units
  }

  is_clashing = studio.outcomes.any(
    outcome => cell.column == :size(outcome.size)
      and outcome.clashes.any(clash => clash.measures(design.cut).has(cell.measure))
  )

  if is_clashing {
    <span class="clash" role="img" aria-label="Clashes"><Icon name={icons.flag}/></span>
  }
  <span class="figure" class.own={given is none}>{cm(given?.units else own)}</span>
  if given is none { <span class="sr-only">", the page's own"</span> }
}
