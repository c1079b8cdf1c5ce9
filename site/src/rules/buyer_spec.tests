import random
import ./design { Design }
import ./samples { with_any_figures }

test "each cell takes its limits, and nothing beyond them" (size: BodySize) {
  (measure, least, most) = each(
    (Measure.chest, 50, 200),
    (:length, 30, 110),
    (:shoulders, 20, 70),
    (:armhole, 12, 35),
    (:neck_width, 10, 30),
    (:neck_depth, 5, 35),
    (:upper_arm, 22, 70),
    (:cuff, 10, 70),
    (:sleeve, 5, 70),
  )
  var table = BuyerSpec {}
  figure = Cell { measure, column: :size(size) }
  expect table.enter(figure, "{least}") and table.enter(figure, "{most}")
  expect not table.enter(figure, "{least - 1}.9") and not table.enter(figure, "{most}.1")
  tolerance = Cell { measure, column: :tolerance }
  expect table.enter(tolerance, "0.1") and table.enter(tolerance, "10")
  expect not table.enter(tolerance, "0") and not table.enter(tolerance, "10.1")
  expect (table.get(figure)?.units, table.get(tolerance)?.units) == (some(10 * most), some(100))
  expect table.filled_cells() == 2
  expect table.enter(figure, " ") and table.enter(tolerance, "") and table == BuyerSpec {}
}

test "a table is kept with its design, and one that's outside the limits can't be read" {
  var design = Design {}
  expect design.buyer.enter(Cell { measure: :cuff, column: :size(:l) }, "38.1")
  expect design.buyer.enter(Cell { measure: :chest, column: :tolerance }, "2.5")
  saved = json.encode(design)
  expect json.try_decode<Design>(saved) == design
  for (good, bad) in [("38.1", "70.1"), ("38.1", "38.15"), ("2.5", "10.5"), ("cuff", "hood")] {
    expect json.try_decode<Design>(saved.replace(good, bad)) is none
  }
}

type Pasted = blank | lowest | highest | word

fn Pasted.text(self, cell: Cell) -> Text {
  match self {
    :blank => ""
    :lowest => "{Tenths.units(cell.limits().0)}"
    :highest => "{cell.limits().1 / 10},0"
    :word => "n/a"
  }
}

test "a paste fills just the cells that it lies over, or else none" (
  top: Measure,
  has_words: Bool,
  seed: u16,
) {
  columns: List<Column> = [:size(:l), :size(:xl), :tolerance]
  before = with_any_figures(Design {}, seed).buyer
  var dice = random.new(seed), lines = List<List<Text>>(), wanted = Map<Cell, Pasted>(), fits = true
  for down in 0..1 + dice.below(4) {
    lines.push([])
    for across in 0..if dice.below(8) == 0 { 4 } else { 1 + dice.below(3) } {
      pasted = Pasted.all[dice.below(if has_words { 4 } else { 3 })]
      if Int(top) + down > 8 or across > 2 {
        fits = false
        lines[down].push("")
        continue
      }

      cell = Cell { measure: Measure.all[Int(top) + down], column: columns[across] }
      lines[down].push(pasted.text(cell))
      wanted[cell] = pasted
    }
  }

  var table = copy before
  refusals = table.paste(lines, top, columns)
  expect refusals.any(it => it is not :not_allowed(_)) == not fits
  for measure in Measure.all {
    for column in BodySize.all.map(it => Column.size(it)) + [Column.tolerance] {
      cell = Cell { measure, column }
      expect refusals.has(:not_allowed(cell)) == (wanted.get(cell) == :word)
      expect table.get(cell)?.units == match wanted.get(cell) {
        some(:blank) if refusals.is_empty() => none
        some(:lowest) if refusals.is_empty() => cell.limits().0
        some(:highest) if refusals.is_empty() => cell.limits().1
        else => before.get(cell)?.units
      }
    }
  }
}
