import ./samples { sack, sack_of, tuft }

test "each tuft has one vote, however many fibers it has" {
  uneven = sack_of(1, [tuft(14, 5_000), tuft(16), tuft(18)])
  expect uneven.mean() == 16.0
  expect uneven.variance() == 4.0
}

test "a sack is sampled once two of its tufts have 100 fibers of down" {
  expect not Sack(1, []).is_sampled()
  expect not sack_of(1, [tuft(15, 5_000)]).is_sampled()
  expect not sack_of(1, [tuft(15), tuft(15, 99).plus(tuft(70)).plus(tuft(1))]).is_sampled()
  expect sack(1, [15, 15]).is_sampled()
}

test "a tuft that's too small is still counted, but not averaged" {
  measured = sack_of(1, [tuft(15), tuft(15), tuft(25, 99)])
  expect (measured.tally.down, measured.tufts(), measured.mean()) == (299, 2, 15.0)
}

fn is_called_hair(down: Size, coarse: Size) -> Bool {
  sack_of(1, [tuft(15, down), tuft(80, coarse), tuft(1, 5_000)]).is_mostly_hair()
}

test "a sack is mostly hair once it has shown 1,000 coarse fibers, and more of them than down" {
  expect not is_called_hair(down: 0, coarse: 999)
  expect is_called_hair(down: 0, coarse: 1_000)
  expect is_called_hair(down: 999, coarse: 1_000)
  expect not is_called_hair(down: 1_000, coarse: 1_000)
  expect not is_called_hair(down: 20_000, coarse: 3_000)
}
