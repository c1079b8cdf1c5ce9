// One repeat of the motif, to paint with a pointer or the keys.
import icons { Icon }
import ../rules/motif { Height, Width, Yarn, opposite_column }
import ../rules/stroke { Stitch, run_between }
import ../studio

// The room for the numbers, in stitches.
const margin = 1.2

var brush = Yarn.contrast
var mirrors = true

live chart = studio.design.pattern.motif

fn paint(stitches: [Stitch]) {
  var painted = copy @chart
  for stitch in stitches {
    painted = painted.with_stitch(stitch.line, stitch.column, @brush)
    if @mirrors {
      painted =
        painted.with_stitch(stitch.line, opposite_column(@chart.width(), stitch.column), @brush)
    }
  }

  studio.drag("chart", it => it.pattern.motif = painted)
}

fn resize(more_columns: Int, more_lines: Int) {
  width = Width.of(@chart.width() + more_columns) else return
  height = Height.of(@chart.height() + more_lines) else return
  studio.change(it => it.pattern.motif = it.pattern.motif.with_width(width).with_height(height))
}

pub view ChartEditor() {
  <div class="stack">
    <div class="tools">
      <div class="segmented" role="group" aria-label="Yarn to paint with">
        for yarn in Yarn.all {
          <button
            type="button"
            aria-label="Paint with {yarn.letter}"
            aria-pressed={yarn == @brush}
            on.click={@brush = yarn}
          >
            <span class="dye" style.background-color="{studio.design.colors.color_of(yarn)}"></span>
            {yarn.letter}
          </button>
        }
      </div>
      <label><input type="checkbox" role="switch" checked={edit @mirrors}/>"Mirror"</label>
    </div>
    <Grid/>
    <div class="tools">
      <div class="tools">
        <Resize label="Narrower" columns={-2} lines={0}/>
        "{@chart.width()} stitches"
        <Resize label="Wider" columns={2} lines={0}/>
      </div>
      <div class="tools">
        <Resize label="Shorter" columns={0} lines={-1}/>
        {@chart.height().with_noun("line", "lines")}
        <Resize label="Taller" columns={0} lines={1}/>
      </div>
    </div>
  </div>
}

view Resize(label: Str, columns: Int, lines: Int) {
  is_at_limit =
    Width.of(@chart.width() + columns) is none or Height.of(@chart.height() + lines) is none

  <button
    type="button"
    class="icon small"
    aria-label={label}
    disabled={is_at_limit}
    on.click={resize(columns, lines)}
  >
    <Icon name={if columns + lines > 0 { icons.plus } else { icons.minus }}/>
  </button>
}

fn nearest_stitch(line: Int, column: Int) -> Stitch {
  Stitch { line: line.clamp(0, @chart.height() - 1), column: column.clamp(0, @chart.width() - 1) }
}

fn stitch_under(event: PointerEvent) -> Stitch? {
  stitches_per_pixel = (F64(@chart.width()) + margin) / event.width
  column = try (event.x * stitches_per_pixel).floor().to_int()
  from_top = try (event.y * stitches_per_pixel).floor().to_int()
  stitch = Stitch { line: @chart.height() - 1 - from_top, column }
  if stitch == nearest_stitch(stitch.line, stitch.column) { stitch } else { none }
}

view Grid() {
  var is_painting = false
  var last_visited = Stitch { line: 0, column: 0 }

  // The stitch that each pointer of this stroke is on. One that has left the chart isn't here.
  var positions = Map<Int, Stitch>()

  // The chart may have shrunk since the cursor was moved.
  live cursor = nearest_stitch(@last_visited.line, @last_visited.column)

  fn drag(event: PointerEvent) {
    if not @is_painting { return }
    previous = @positions.swap_remove(event.id)
    stitch = stitch_under(event) else return
    @positions[event.id] = stitch
    @last_visited = stitch

    // An undo can shrink the chart in the middle of a stroke.
    from = previous else stitch
    paint(run_between(nearest_stitch(from.line, from.column), stitch))
  }

  fn lift() {
    @is_painting = false
    @positions.clear()
    studio.end_drag()
  }

  fn press(event: KeyEvent) {
    Stitch { line, column } = @cursor
    match event.key {
      "ArrowUp" => @last_visited = nearest_stitch(line + 1, column)
      "ArrowDown" => @last_visited = nearest_stitch(line - 1, column)
      "ArrowLeft" => @last_visited = nearest_stitch(line, column - 1)
      "ArrowRight" => @last_visited = nearest_stitch(line, column + 1)
      " " | "Enter" => {
        paint([@cursor])
        lift()
      }
      else => return
    }

    event.prevent_default()
  }

  (width, height) = (@chart.width(), @chart.height())

  <svg
    id="chart"
    viewBox="0 0 {F64(width) + margin} {F64(height) + margin}"
    style.max-width="{(F64(width) + margin) * 25.0}px"
    role="application"
    aria-label="Chart. Move with the arrow keys, and paint with Space."
    tabindex="0"
    data-leaves-field=""
    on.keydown={press(event)}
    on.pointerdown={
      @is_painting = event.button == 0
      _ = @positions.swap_remove(event.id)
      drag(event)
    }
    on.pointermove={drag(event)}
    on.pointerup={lift()}
    on.pointercancel={lift()}
  >
    <Stitches/>
    <rect class="cursor" x={@cursor.column} y={height - 1 - @cursor.line} width="1" height="1"/>
  </svg>
  <p class="sr-only" aria-live="polite">
    "Line {@cursor.line + 1}, stitch {@cursor.column + 1}: "
    {@chart.yarn_at(@cursor.line, @cursor.column).letter}
  </p>
}

view Stitches() {
  (width, height) = (@chart.width(), @chart.height())

  for line in 0..height {
    y = height - 1 - line
    for column in 0..width {
      <rect
        class="stitch"
        x={column}
        y={y}
        width="1"
        height="1"
        fill="{studio.design.colors.color_of(@chart.yarn_at(line, column))}"
      />
    }
    <text x={F64(width) + 0.6} y={F64(y) + 0.7}>"{line + 1}"</text>
  }
  for column in 0..width {
    <text x={F64(column) + 0.5} y={F64(height) + 0.8}>"{column + 1}"</text>
  }
}
