import ./samples { sack, tuft }

test "each tuft has one vote, however many fibers it has" {
  uneven = Sack(1, [tuft(14, 5_000), tuft(16), tuft(18)])
  expect uneven.mean() == 16.0
  expect uneven.variance() == 4.0
}

test "a sack is sampled once two of its tufts have 100 fibers of down" {
  expect not Sack(1, []).is_sampled()
  expect not Sack(1, [tuft(15, 5_000)]).is_sampled()
  expect not Sack(1, [tuft(15), tuft(15, 99).plus(tuft(70)).plus(tuft(1))]).is_sampled()
  expect sack(1, [15, 15]).is_sampled()
}

test "a tuft that's too small is still counted, but not averaged" {
  measured = Sack(1, [tuft(15), tuft(15), tuft(25, 99)])
  expect (measured.tally.down, measured.tufts(), measured.mean()) == (299, 2, 15.0)
}
