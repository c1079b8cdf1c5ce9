test "a classic set-in M adds its ease to the size chart" {
  cut = Cut { sleeve: :set_in }
  expect cut.measures().map(it => cut.own_figure(:m, it))
    == [1040, 620, 400, 215, 170, 85, 355, 210, 450]
}

test "an oversized drop-shoulder L has a sleeve as wide as its armhole, and no shoulder width" {
  cut = Cut {
    fit: :oversized,
    neckline: :scoop,
    sleeve: :drop,
    sleeve_length: :short,
    body_length: :cropped,
  }

  expect cut.measures().map(it => cut.own_figure(:l, it))
    == [1320, 520, 235, 215, 154, 470, 425, 78]
}

test "no measurement shrinks as the size goes up" (cut: Cut, measure: Measure) {
  lengths = BodySize.all.map(size => cut.own_figure(size, measure))
  expect lengths == lengths.sorted()
}
