test nearest {
  16.004 => 16
  16.005 => 16
  16.006 => 16.01
  16.015 => 16.02
}

test "every tie between two widths of down goes to the even one" {
  for thousandths in 5_005..30_000 by 10 {
    tie = F64(thousandths) / 1_000.0
    expect nearest(tie) == Microns.from_float(tie, :half_even)
  }
}

test "down and up go the same way on either side of zero" {
  expect (down(16.009), up(16.001)) == (16, 16.01)
  expect (down(-0.001), up(-0.009)) == (-0.01, 0)
}
