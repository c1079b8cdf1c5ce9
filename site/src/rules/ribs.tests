import json
import ../instructions
import ./design { Design }
import ./gauge { Gauge }
import ./ledger { Ledger }
import ./outcome { Outcome }
import ./report { Report }
import ./samples { Choices, with_cell, with_ribs }
import ./sizes { BodySize, Cut }
import ./sweater { Piece, Sweater }

const rib = "1×1 rib in A"

fn usual_l(ribs: Ribs) -> Sweater { Sweater(with_ribs(Design {}, ribs), :l) }

// What the instructions say to knit on each row. The cast-on comes first, so row 1 is at 1.
fn words(sweater: Sweater, piece: Piece) -> List<Text> {
  instructions.for_piece(sweater, piece).map(it => it.knit)
}

fn first_chart_row(knit: [Text]) -> Int? { knit.find_where(it => it.starts_with("Chart line 1 ")) }

test "a hem of 8 cm takes its rows from the plain knitting of the front and the back" {
  (sweater, before) = (usual_l(Ribs { hem: 8 }), usual_l(Ribs {}))
  for piece in [Piece.front, :back] {
    knit = words(sweater, piece)
    expect knit[0] == "Cast on 121 in A" and sweater.panel(piece).rows.size == 184
    expect knit[1..=24].all(it => it == rib) and knit[25..=97].all(it => it == "Plain in A")
    expect first_chart_row(knit) == 102
  }

  expect sweater.sleeve == before.sleeve and sweater.neckband == before.neckband
}

test "a cuff of 10.5 cm rounds its half row up, and the taper starts above it" {
  sweater = usual_l(Ribs { cuff: 10.5 })
  knit = words(sweater, :sleeve)
  expect knit[1..=32].all(it => it == rib) and knit[33] != rib
  stitches = sweater.sleeve.rows.map(row => row.stitches())
  expect stitches[..32].all(it => it == 49) and stitches[137] == 85 and stitches.size == 212
  account = Ledger(sweater.sleeve)
  expect [account.starting, account.increases, account.decreases, account.finishing]
    == [49, 36, 72, 13]
  expect sweater.front == usual_l(Ribs {}).front
}

fn all_over_front(ribs: Ribs) -> List<Text> {
  var design = with_ribs(Design {}, ribs)
  design.pattern.placement = :all_over
  words(Sweater(design, :l), :front)
}

test "bands and stripes keep their places, and one that the hem would cut is left out" {
  expect first_chart_row(all_over_front(Ribs {})) == 27

  shallow = all_over_front(Ribs { hem: 3 })
  expect shallow[1..=9].all(it => it == rib) and shallow[10] != rib
  expect first_chart_row(shallow) == 12

  deep = all_over_front(Ribs { hem: 9 })
  expect deep[1..=27].all(it => it == rib) and deep[28..=37].all(it => it == "Plain in A")
  expect deep[38..=39] == ["Plain in C", "Plain in C"] and first_chart_row(deep) == 42
}

test "a cuff stops 4 cm short of the page's own sleeve seam, in each size that needs it to" {
  design = Design { cut: Cut { sleeve_length: :short, ribs: Ribs { cuff: 5 } } }

  // The seams are 8.6, 8.8, 9.0 cm and on up, which leave 13.8, 14.4 and 15 rows.
  expect design.sizes().map(size => Outcome(design, size).report?.sweater.sleeve.rows_in(:rib))
    == [14, 14, 15, 15, 15, 15, 15]
}

test "a cuff isn't cut short for a buyer's sleeve seam, which clashes with it instead" {
  design = with_cell(Design {}, :sleeve, :size(:l), "9.9")
  expect Outcome(with_ribs(design, Ribs { cuff: 6 }), :l).clashes == [:short_sleeve]
  expect Outcome(with_ribs(design, Ribs { cuff: 15 }), :l).clashes == [:short_sleeve]
  expect Sweater(with_ribs(design, Ribs { cuff: 5.9 }), :l).sleeve.rows_in(:rib) == 18
}

test "a hem stops at the underarm of a short body, and leaves no room for the motif" {
  design = with_cell(with_ribs(Design {}, Ribs { hem: 15 }), :length, :size(:l), "39.5")
  report = Report(design, :l)

  // The top of the sleeve gives 2.7 cm. The rest is 110 rows, of which the armhole has 74.
  expect (report.sweater.front.rows_in(:rib), report.sweater.front.underarm) == (36, 36)
  expect report.is_body_too_short and report.reading(:length).knitted == 367 + 27
}

test "the ribs change no measurement, no neckband and nothing from the underarm up" (
  choices: Choices,
  size: BodySize,
) {
  set_time_limit(120s)
  design = choices.design()
  report = Report(design, size)

  // The shallowest ribs suit any figures that others do.
  other = Report(with_ribs(design, Ribs { hem: 1, cuff: 1 }), size)
  expect report.readings == other.readings and report.sweater.neckband == other.sweater.neckband
  for piece in Piece.all {
    (one, two) = (report.sweater.panel(piece), other.sweater.panel(piece))
    expect one.underarm == two.underarm and one.rows[one.underarm..] == two.rows[two.underarm..]

    // Below there, a row is in the band that it was in, or else in none.
    for at, row in one.rows {
      expect row.course is :rib | :plain or row.course == two.rows[at].course
    }
  }
}

test "with the page's own figures, the hem and a long arm's cuff have room for any depth" (
  cut: Cut,
  gauge: Gauge,
  size: BodySize,
  depth: RibDepth,
) {
  ribs = Ribs { hem: depth, cuff: depth }
  sweater = Sweater(Design { gauge, cut: Cut { ..cut, sleeve_length: :long, ribs } }, size)
  nearest = (depth.units * gauge.rows.units + 500) / 1000
  for piece in [Piece.front, :back, :sleeve] {
    expect words(sweater, piece).count(it => it == rib) == nearest
  }
}

// The hem's depth once this is typed over one of 2 cm.
fn hem_after(text: Str) -> Text {
  var ribs = Ribs { hem: 2 }
  if not ribs.enter(:hem, text) { return "refused" }
  ribs.hem.map(it => "{it}") else "empty"
}

test hem_after {
  "1"                    => "1.0"
  "15"                   => "15.0"
  " 8.5 "                => "8.5"
  "10,5"                 => "10.5"
  ""                     => "empty"
  " "                    => "empty"
  "0.9"                  => "refused"
  "15.1"                 => "refused"
  "8.25"                 => "refused"
  "-8"                   => "refused"
  "1e1"                  => "refused"
  "8 cm"                 => "refused"
  "99999999999999999999" => "refused"
}

test "a design from before there were depths has none, and one beyond the limits isn't read" {
  expect json.decode<Design>(`{"cut":{"fit":"close"}}`).cut.ribs == Ribs {}
  expect json.decode<Design>(`{"cut":{"ribs":{"hem":15}}}`).cut.ribs == Ribs { hem: 15 }
  for depth in ["0.9", "15.1", "8.25"] {
    expect json.try_decode<Design>(`{"cut":{"ribs":{"cuff":` + depth + "}}}") is none
  }
}
