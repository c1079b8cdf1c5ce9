import ./motif { Motif }

test "an outline's slopes become rows" {
  outline = Outline {
    cast_on_reach: 8,
    rib_rows: 1,
    below: 3,
    armhole_rows: 3,
    shoulder_rows: 1,
    widening: [Slope.between(-2, 0, 2)],
    narrowing: [Slope.at_once(0, 3), Slope.between(1, 3, 1)],
    neck: [Slope.at_once(2, 2), Slope.at_once(3, 1)],
  }

  panel = outline.knit(Pattern {
    motif: Motif { picture: [".#"] },
    placement: :yoke,
    spacing: 1,
    stripe: 0,
  })

  expect panel.underarm == 3
  expect panel.rows.map(row => row.reach) == [8, 9, 10, 7, 7, 6, 6]
  expect panel.rows.map(row => row.gap) == [0, 0, 0, 0, 0, 2, 3]
  expect panel.rows.map(row => row.zone)
    == [:rib, :body, :body, :armhole, :armhole, :armhole, :shoulder]
  expect panel.rows.map(row => row.course)
    == [:rib, :plain, :motif(0), :plain, :motif(0), :plain, :motif(0)]
}
