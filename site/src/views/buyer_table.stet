// The table where the buyer's measurements and tolerances are typed or pasted.
import fields
import icons { Icon }
import extra/data_table
import extra/data_table/clipboard_text
import extra/data_table/grid
import widgets/toasts
import ../rules/buyer_spec { Cell, Column, Refusal }
import ../rules/design { Design }
import ../rules/sizes { BodySize, Measure }
import ../studio
import ../wording { cm, complaint }
import ./clashes { AllClashes }
import ./typing { CellField, cell_typing }

// The grid edits a record's fields, so there's one for each size, by its name.
pub data Line {
  measure: Measure,
  xs: Text,
  s: Text,
  m: Text,
  l: Text,
  xl: Text,
  xxl: Text,
  xxxl: Text,
  tolerance: Text,
}

pub Line is fields.Fields

fn line_for(design: Design, measure: Measure) -> Line {
  columns = BodySize.all.map(size => Column.size(size)) + [Column.tolerance]
  [xs, s, m, l, xl, xxl, xxxl, tolerance] = columns.map(
    column => design.buyer.get(Cell { measure, column }).map(it => "{it}") else ""
  ) else panic("there are seven sizes")
  Line { measure, xs, s, m, l, xl, xxl, xxxl, tolerance }
}

fn column_named(field: Str) -> Column {
  BodySize.from_name(field).map(it => Column.size(it)) else :tolerance
}

fn cell_at(line: Line, field: Str) -> Cell {
  Cell { measure: line.measure, column: column_named(field) }
}

fn column(field: Str, label: Str, width: data_table.Width) -> data_table.Column {
  data_table.column(field, label, sortable: false, width: width, numeric: field != "measure")
}

pub view BuyerTable() {
  <div class="stack">
    <Grid/>
    <p class="muted">
      "Figures are finished centimeters, and a faint one is the page's own. "
      "Type over a cell, or paste cells from a spreadsheet. "
      "Shoulders count only with a set-in sleeve."
    </p>
    <div>
      <button
        type="button"
        disabled={studio.design.buyer.filled_cells() == 0}
        on.click={studio.replace_work(:empty_spec)}
      >
        "Clear the spec"
      </button>
    </div>
    <div><AllClashes/></div>
  </div>
}

// Enters what has been typed in a cell, or empties the cells that Delete was pressed on.
fn enter_cells(table: data_table.table<Line>, changes: [grid.Edit<Line>]) {
  entries = changes.flat_map(
    change => change.fields.map(
      field => (cell_at(change.after, field), table.cell_text(change.after, field))
    )
  )
  for refusal in studio.change_spec(it => it.fill(entries)) {
    toasts.show(complaint(refusal), kind: :error)
  }
}

// The refusals of a paste are kept until the next paste, or until the design changes.
helper pasting(cursor: grid.cursor<Line>, columns: [data_table.Column]) {
  pub var refusals = List<Refusal>()

  pub fn paste(event: TextEvent) {
    corner = cursor.block else return

    // Part of a figure goes into the cell that's open, but a spreadsheet's cells never do.
    is_cells = event.text.has('\t') or event.text.has('\n')
    if event.text.is_empty() or (event.in_text_field and not is_cells) { return }
    event.prevent_default()
    room = columns[corner.left..].map(it => column_named(it.field))
    @refusals = if corner.left == 0 {
      [:over_the_names]
    } else {
      studio.change_spec(
        it => it.paste(clipboard_text.read(event.text), Measure.all[corner.top], room)
      )
    }

    if @refusals.is_empty() { cursor.cancel() }
  }

  task forget_refusals {
    restart on studio.design

    @refusals = []
  }
}

// grid.Grid would say that it had changed cells that were refused, and not which cells of a paste
// fall outside it. So this puts a frame of its own round the grid's cursor and rows.
view Grid() {
  live lines = Measure.all.map(measure => line_for(studio.design, measure))
  live columns = [column("measure", "In cm", 140)]
    + studio.design.sizes().map(size => column(size.name, size.label, 80))
    + [column("tolerance", "Tolerance, ±", 110)]
  live table = data_table.table(@lines, line => line.measure.name, @columns, is_paged: false)
  live cursor = grid.cursor(
    @table,
    can_edit: (_, field) => field != "measure",
    on.edit: enter_cells(@table, value),
  )
  live typing = cell_typing(@table, @cursor)
  live clipboard = pasting(@cursor, @columns)

  <div
    class="data-table data-grid pin-first buyer-table"
    data-leaves-field=""
    style.max-width="{data_table.total_width(@columns) + 24}px"
  >
    <table
      id={@cursor.id}
      class="table-fixed"
      style.min-width="{data_table.total_width(@columns)}px"
      role="grid"
      tabindex="0"
      aria-label="Buyer's measurements"
      aria-multiselectable="true"
      aria-activedescendant={@cursor.cell.map(cell => @cursor.id_of(cell))}
      on.keydown={_ = @cursor.press(event)}
      on.paste={@clipboard.paste(event)}
      on.click={@typing.open_by_touch(event)}
      on.pointerover={@typing.stop_selecting()}
      on.pointerup={@cursor.end_drag()}
    >
      <thead>
        <tr>
          for index, heading in @columns key heading.field {
            <data_table.Header table={@table} index={index} column={heading}/>
          }
        </tr>
      </thead>
      <tbody>
        for index in 0..@lines.size {
          row = @table.row_at(index) else continue
          <grid.GridRow table={@table} cursor={@cursor} index={index} row={row} cell={Contents}>
            view editor(editing) {
              <CellField table={@table} cursor={@cursor} editing={editing} record={row.record}/>
            }
          </grid.GridRow>
        }
      </tbody>
    </table>
  </div>
  if not @clipboard.refusals.is_empty() { <RefusedPaste refusals={@clipboard.refusals}/> }
}

view RefusedPaste(refusals: [Refusal]) {
  <div class="alert danger refusals" role="alert">
    <div>
      <strong>"Nothing was pasted."</strong>
      for at, refusal in refusals key at { <p>{complaint(refusal)}</p> }
    </div>
  </div>
}

view Contents(line: Line, field: Text) {
  if field != "measure" {
    <Figure cell={cell_at(line, field)}/>
  } else if studio.design.cut.measures().has(line.measure) {
    {line.measure.label}
  } else {
    <span class="muted">"{line.measure.label} " <small>"(unused)"</small></span>
  }
}

view Figure(cell: Cell) {
  design = studio.design
  given = design.buyer.get(cell)
  own = match cell.column {
    :size(size) => design.own_figure(size, cell.measure)
    :tolerance => design.tolerance.units
  }

  is_clashing = studio.outcomes.any(
    outcome => cell.column == :size(outcome.size)
      and outcome.clashes.any(clash => clash.measures(design.cut).has(cell.measure))
  )

  if is_clashing {
    <span class="clash" role="img" aria-label="Clashes"><Icon name={icons.flag}/></span>
  }
  <span class="figure" class.own={given is none}>{cm(given?.units else own)}</span>
  if given is none { <span class="sr-only">", the page's own"</span> }
}
