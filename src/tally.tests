test "the first break stays, though a larger one comes after it" {
  var tally = Tally<Int, Int>.new(2, 3)
  tally.raise(0, 3, :supplies(1, 2))
  expect not tally.is_broken()

  tally.raise(1, 4, :supplies(1, 3))
  tally.raise(1, 9, :supplies(1, 4))
  expect tally.first_break == :supplies(1, 3)
  expect tally.sizes == [3, 9] and tally.pairs == [:supplies(1, 2), :supplies(1, 4)]
}
