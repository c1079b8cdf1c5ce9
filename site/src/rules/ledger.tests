import ./panel { Span }

fn row(reach: Int, gap: Int) -> Row { Row { reach, gap, zone: :body, course: :plain } }

test "a divided row has two spans" {
  expect row(5, 0).spans() == [Span { first: -5, last: 5 }]
  expect row(5, 2).spans() == [Span { first: -5, last: -2 }, Span { first: 2, last: 5 }]
  expect (row(5, 0).stitches(), row(5, 2).stitches()) == (11, 8)
}

test "a panel that widens, divides and narrows is accounted for" {
  ledger = Ledger(Panel { rows: [row(5, 0), row(6, 0), row(7, 2), row(5, 3)], underarm: 2 })
  expect ledger.shaping == [
    Shaping {},
    Shaping { left: 1, right: 1 },
    Shaping { left: 1, center: -3, right: 1 },
    Shaping { left: -2, left_neck: -1, right_neck: -1, right: -2 },
  ]
  expect (ledger.starting, ledger.increases, ledger.decreases, ledger.finishing) == (11, 4, 9, 6)
}
