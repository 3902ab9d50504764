test kind_of {
  none   => :rejected
  -15    => :rejected
  4.99   => :rejected
  5      => :down
  30     => :down
  30.01  => :coarse
  200    => :coarse
  200.01 => :rejected
}

test "only the down counts toward the mean and the deviation" {
  counted = tally([14, 80, 16, none, 18, 2, 30.01])
  expect (counted.down, counted.coarse, counted.rejected) == (3, 2, 2)
  expect counted.mean() == 16.0
  expect counted.deviation() == 2.0
}

test "it doesn't matter how fibers are split into messages" (
  first: List<Microns?>,
  second: List<Microns?>,
) {
  expect tally(first).plus(tally(second)) == tally(first + second)
  expect tally(first).total() == first.size
}

test "rejecting fibers keeps their number, and forgets their widths" {
  expect tally([14, 80, none]).all_rejected() == tally([none, none, none])
}

test "a mean keeps its fractions of a hundredth" {
  expect (tally([15.50, 15.50, 15.50, 15.51]).mean() - 15.5025).abs() < 1e-12
}
