import ./samples { Choices }

test "with no buyer's figures, no sizes are out of order" (choices: Choices, size: BodySize) {
  design = Choices { ..choices, buyer_seed: none }.design()
  expect misgraded_with(Chests(design), size, :reversed) == []
}
