fn each_row(slope: Slope, rows: Int) -> List<Int> {
  List.filled_by(rows, row => slope.done_by(row) - slope.done_by(row - 1))
}

test "three stitches over ten rows fall three or four rows apart" {
  expect each_row(Slope.between(1, 11, 3), 12) == [0, 0, 0, 0, 1, 0, 0, 1, 0, 0, 1, 0]
}

test "with more stitches than rows, each row takes several" {
  expect each_row(Slope.between(0, 3, 11), 4) == [3, 4, 4, 0]
}

test "shaping with no rows to spread over is done at once" {
  expect each_row(Slope.between(1, 1, 5), 3) == [0, 5, 0]
  expect each_row(Slope.at_once(2, 4), 4) == [0, 0, 4, 0]
}
