// The buyer's own measurements and tolerances, as a table whose cells may be empty.
import json { Json }
import ./design { Tolerance }
import ./gauge { Tenths }
import ./sizes { BodySize, Measure }
import ./typed_figure { read_figure }

pub type Column = size(BodySize) | tolerance
pub data Cell { measure: Measure, column: Column }

// The least and the most that a cell may hold, in millimeters.
pub fn Cell.limits(self) -> (Int, Int) {
  if @column == :tolerance { (1, 100) } else { (@measure.least, @measure.most) }
}

pub fn Cell.allows(self, figure: Tenths) -> Bool {
  (least, most) = @limits()
  least <= figure.units <= most
}

// It has the figures of sizes that are outside the range too, for when they're back in it.
pub data BuyerSpec {
  figures: Map<(BodySize, Measure), Tenths> = Map(),
  tolerances: Map<Measure, Tolerance> = Map(),
} where figures.all((place, figure) => place.1.least <= figure.units <= place.1.most)

pub BuyerSpec is Json

pub fn BuyerSpec.get(self, cell: Cell) -> Tenths? {
  match cell.column {
    :size(size) => @figures.get((size, cell.measure))
    :tolerance => Tenths.units((try @tolerances.get(cell.measure)).units)
  }
}

// It's in millimeters.
pub fn BuyerSpec.figure(self, size: BodySize, measure: Measure) -> Int? {
  claim if result is some(given) { measure.least <= given <= measure.most }

  @figures.get((size, measure))?.units
}

pub fn BuyerSpec.filled_cells(self) -> Int { @figures.size + @tolerances.size }

// Fills a cell from what was typed, or empties it if that's blank. Returns false if it's refused.
pub fn BuyerSpec.enter(edit self, cell: Cell, text: Str) -> Bool {
  claim never panics
  claim result == (text.is_blank() or (read_figure(text) is some(figure) and cell.allows(figure)))
  claim if result {
    @get(cell) == if text.is_blank() { none } else { read_figure(text) }
  } else {
    identical(self, old self)
  }

  claim every other: Cell { other == cell or @get(other) == (old self).get(other) }

  if text.is_blank() {
    match cell.column {
      :size(size) => _ = @figures.swap_remove((size, cell.measure))
      :tolerance => _ = @tolerances.swap_remove(cell.measure)
    }

    return true
  }

  figure = read_figure(text) else return false
  if not cell.allows(figure) { return false }
  match cell.column {
    :size(size) => @figures[(size, cell.measure)] = figure
    :tolerance => @tolerances[cell.measure] = figure
  }

  true
}

// `line` and `cell` count from 1, in what was pasted, and are the first that fall outside the
// table.
pub type Refusal =
  | not_allowed(Cell)
  | over_the_names
  | too_wide(line: Int, cell: Int)
  | too_long(line: Int)

// Enters all of these, or else none of them, and returns the refusals.
pub fn BuyerSpec.fill(edit self, entries: [(Cell, Text)]) -> List<Refusal> {
  claim never panics
  claim result.is_empty() or identical(self, old self)

  var filled = copy self, refusals = List<Refusal>()
  for (cell, text) in entries {
    if not filled.enter(cell, text) { refusals.push(:not_allowed(cell)) }
  }

  if refusals.is_empty() { self = filled }
  refusals
}

// Fills rightward and downward from the line of `top`, where `columns` are those from the current
// one on. If any cell is refused or falls outside the table, nothing changes.
pub fn BuyerSpec.paste(
  edit self,
  lines: [List<Text>],
  top: Measure,
  columns: [Column],
) -> List<Refusal> {
  claim never panics
  claim result.is_empty() or identical(self, old self)
  claim if result.is_empty() {
    Int(top) + lines.size <= Measure.all.size and every line in lines { line.size <= columns.size }
  }

  var entries = List<(Cell, Text)>(), outside = List<Refusal>()
  for down, line in lines {
    measure = Measure.all.get(Int(top) + down) else {
      outside.push(:too_long(down + 1))
      break
    }

    if line.size > columns.size { outside.push(:too_wide(down + 1, columns.size + 1)) }
    for across in 0..min(line.size, columns.size) {
      entries.push((Cell { measure, column: columns[across] }, line[across]))
    }
  }

  var filled = copy self
  refusals = filled.fill(entries) + outside
  if refusals.is_empty() { self = filled }
  refusals
}
