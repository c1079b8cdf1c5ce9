// At this gauge, a repeat of 12 on both the front and the back adds 12 cm to the chest.
const aran = Gauge { stitches: 20, rows: 28 }

test "the chest moves to the nearest whole repeat" {
  expect fit(aran, 12, 980, 25) == RepeatFit { repeats: 8, miss: -20, fits: true, reach: 48 }
  expect fit(aran, 12, 1060, 25) == RepeatFit { repeats: 9, miss: 20, fits: true, reach: 54 }
}

test "a miss of exactly the tolerance fits, and one more millimeter doesn't" {
  expect fit(aran, 12, 980, 20).fits
  expect fit(aran, 12, 980, 19) == RepeatFit { repeats: 8, miss: -20, fits: false, reach: 49 }
}

test "a tie goes to the larger chest" { expect fit(aran, 12, 1020, 60).repeats == 9 }
