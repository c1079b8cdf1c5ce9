// One panel of the size on show: its stitch account, its picture and its rows.
import extra/data_table
import ../drawing/flat_panel
import ../drawing/strip { stitch_size }
import ../instructions { Instruction }
import ../rules/ledger { Ledger }
import ../rules/panel { Panel }
import ../rules/sweater { Piece, Sweater }
import ../studio
import ../wording { making_up }
import ./knitting { Knitting }

var piece = Piece.front
var shows_only_shaping = false

// The number of the row that's being followed, where 0 is the cast-on.
var chosen_row = 0

fn is_listed(line: Instruction) -> Bool { line.is_shaping() or not @shows_only_shaping }

pub view Panels(sweater: Sweater) {
  live panel = sweater.panel(@piece)
  live current_row = min(@chosen_row, @panel.rows.size)
  live lines = instructions.for_piece(sweater, @piece)

  fn follow(row: Int) {
    @chosen_row = row
    nearest = @lines[@current_row..].first_where(line => is_listed(line)) else return
    Window.reveal_row("rows", nearest.row)
  }

  <div class="panels">
    <div class="stack">
      <div class="segmented" role="group" aria-label="Panel">
        for choice in Piece.all {
          <button
            type="button"
            aria-pressed={choice == @piece}
            on.click={
              @piece = choice
              follow(0)
            }
          >
            {choice.label}
            if choice.copies > 1 { " ×{choice.copies}" }
          </button>
        }
      </div>
      <Picture panel={@panel} current_row={@current_row}/>
      <label>
        <span class="place">
          if @current_row == 0 {
            "Cast-on, with {@panel.rows.size} rows to go"
          } else {
            "Row {@current_row} of {@panel.rows.size}"
          }
        </span>
        <input
          type="range"
          data-leaves-field=""
          aria-label="Row to follow"
          min="0"
          max={@panel.rows.size}
          value={@current_row}
          on.input={follow(value)}
        />
      </label>
      <small class="muted">"A dot marks each shaping. {instructions.key}"</small>
      <small class="muted">{making_up(studio.design.cut.sleeve)}</small>
    </div>
    <div class="written">
      <Account ledger={Ledger(@panel)}/>
      <label>
        <input type="checkbox" role="switch" checked={edit @shows_only_shaping}/>
        "Only rows with shaping"
      </label>
      <Rows lines={@lines} current_row={@current_row}/>
    </div>
  </div>
}

view Account(ledger: Ledger) {
  <p class="account">
    <span><b>"{ledger.starting}"</b> " to start"</span>
    " + "
    <span><b>"{ledger.increases}"</b> " increased"</span>
    " − "
    <span><b>"{ledger.decreases}"</b> " decreased"</span>
    " = "
    <span><b>"{ledger.finishing}"</b> " to finish"</span>
  </p>
}

view Picture(panel: Panel, current_row: Int) {
  live scene = flat_panel.scene(panel, studio.design.gauge)

  frame = @scene.frame
  y = -F64(current_row) * stitch_size(studio.design.gauge).y

  <figure>
    <Knitting
      id="panel"
      class="fabric"
      scene={@scene}
      pixels={700}
      label="{@piece.label}, laid flat"
    />
    <svg
      viewBox="{-frame.width / 2.0} {-frame.top} {frame.width} {frame.height}"
      aria-hidden="true"
    >
      for at, mark in flat_panel.shaping_marks(panel, studio.design.gauge) key at {
        <circle cx={mark.x} cy={-mark.y} r={frame.width / 160.0}/>
      }
      <line x1={-frame.width / 2.0} x2={frame.width / 2.0} y1={y} y2={y}/>
    </svg>
  </figure>
}

// A column with no width takes the room that's left.
fn column(field: Str, label: Str, width: data_table.Width?) -> data_table.Column {
  data_table.column(field, label, sortable: false, width: width, cell_class: "wrap")
}

view Rows(lines: List<Instruction>, current_row: Int) {
  live current = lines[current_row].row
  live shown = lines.filter(line => is_listed(line))
  live columns = [
    column("row", "Row", 52),
    column("knit", "Knit", none),
    column("left", "Left edge", 82),
    column("neck", "Neck", 96),
    column("right", "Right edge", 86),
    column("needles", "Needles", 88),
    column("stitches", "Sts", 48),
  ]
  live table = data_table.table(@shown, line => line.row, @columns, is_paged: false)

  <data_table.Table table={@table} label="Rows" id="rows" class="rows" cards={false}>
    view cell(line, field) {
      if field == "row" {
        <button
          type="button"
          class="link row-link"
          aria-label="Follow row {line.row}"
          aria-current={if line.row == @current { "true" } else { none }}
          on.click={@chosen_row = lines.find(line) else 0}
        >
          {line.row}
        </button>
      } else {
        {@table.cell_text(line, field)}
      }
    }
  </data_table.Table>
}
