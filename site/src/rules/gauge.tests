const double_knit = Gauge { stitches: 22, rows: 30 }

test "a length becomes the nearest whole number of rows" {
  expect double_knit.rows_in(100) == 30
  expect double_knit.rows_in(101) == 30
  expect double_knit.rows_in(102) == 31
  expect double_knit.height_of(31) == 103
}

test "a width becomes the same number of stitches on each side of the center" {
  expect double_knit.reach_for(500) == 55
  expect double_knit.reach_for(505) == 56
  expect double_knit.reach_around(1000) == 55
  expect double_knit.width_of(112) == 509
}

test "a density may have tenths" {
  gauge = Gauge { stitches: 22.5, rows: 30.5 }
  expect gauge.reach_for(800) == 90
  expect gauge.rows_in(600) == 183
}
