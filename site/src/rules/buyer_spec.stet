// The buyer's own measurements and tolerances, as a table whose cells may be empty.
import json { Json }
import ./design { Tolerance }
import ./gauge { Tenths }
import ./sizes { BodySize, Measure }

pub type Column = size(BodySize) | tolerance
pub data Cell { measure: Measure, column: Column }

// The least and the most that a cell may hold, in millimeters.
pub fn Cell.limits(self) -> (Int, Int) {
  if @column == :tolerance { (1, 100) } else { (@measure.least, @measure.most) }
}

pub fn Cell.allows(self, figure: Tenths) -> Bool {
  (least, most) = @limits()
  least <= figure.units <= most
}

// It has the figures of sizes that are outside the range too, for when they're back in it.
pub data BuyerSpec {
  figures: Map<(BodySize, Measure), Tenths> = Map(),
  tolerances: Map<Measure, Tolerance> = Map(),
} where figures.all((place, figure) => place.1.least <= figure.units <= place.1.most)

pub BuyerSpec is Json

pub fn BuyerSpec.get(self, cell: Cell) -> Tenths? {
  match cell.column {
    :size(size) => @figures.get((size, cell.measure))
    :tolerance => Tenths.units((try @tolerances.get(cell.measure)).units)
  }
}

// It's in millimeters.
pub fn BuyerSpec.figure(self, size: BodySize, measure: Measure) -> Int? {
  claim if result is some(given) { measure.least <= given <= measure.most }

  @figures.get((size, measure))?.units
}

pub fn BuyerSpec.filled_cells(self) -> Int { @figures.size + @tolerances.size }

// Fills a cell from what was typed, or empties it if that's blank. Returns false if it's refused.
pub fn BuyerSpec.enter(edit self, cell: Cell, text: Str) -> Bool {
  claim never panics
  claim result == (text.is_blank() or (read_figure(text) is some(figure) and cell.allows(figure)))
  claim if result {
    @get(cell) == if text.is_blank() { none } else { read_figure(text) }
  } else {
    identical(self, old self)
  }

  claim every other: Cell { other == cell or @get(other) == (old self).get(other) }

  if text.is_blank() {
    match cell.column {
      :size(size) => _ = @figures.swap_remove((size, cell.measure))
      :tolerance => _ = @tolerances.swap_remove(cell.measure)
    }

    return true
  }

  figure = read_figure(text) else return false
  if not cell.allows(figure) { return false }
  match cell.column {
    :size(size) => @figures[(size, cell.measure)] = figure
    :tolerance => @tolerances[cell.measure] = figure
  }

  true
}

pub type Refusal = not_allowed(Cell)

// Enters all of these, or else none of them, and returns the refusals.
pub fn BuyerSpec.fill(edit self, entries: [(Cell, Text)]) -> List<Refusal> {
  claim never panics
  claim result.is_empty() or identical(self, old self)

  var filled = copy self, refusals = List<Refusal>()
  for (cell, text) in entries {
    if not filled.enter(cell, text) { refusals.push(:not_allowed(cell)) }
  }

  if refusals.is_empty() { self = filled }
  refusals
}

// Reads centimeters that have one decimal at most, after a point or a comma.
fn read_figure(text: Str) -> Tenths? {
  claim never panics

  written = text.trim().replace(",", ".")
  (whole, decimal) = written.cut('.')
  tenth = decimal else "0"
  if written.is_empty() or tenth.size != 1 { return none }
  Tenths.units(try "{whole}{tenth}".parse_digits(10))
}
