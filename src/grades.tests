test grade_of {
  15.50 => :superfine
  15.51 => :first
  16.50 => :first
  16.51 => :second
  17.50 => :second
  17.51 => :third
  19.00 => :third
  19.01 => :ungraded
}

test "a range has a grade only if all of it fits" {
  expect Range { low: 15.51, high: 16.50 }.grade() == :first
  expect Range { low: 15.50, high: 16.50 }.grade() is none
  expect Range { low: 15.51, high: 16.51 }.grade() is none
  expect Range { low: 15.50, high: 16.51 }.possible_grades() == [:superfine, :first, :second]
}

test "two ranges join from the lower low to the higher high, whichever comes first" {
  (finer, coarser) = (Range { low: 14, high: 15 }, Range { low: 16, high: 17 })
  expect finer.joined(coarser) == Range { low: 14, high: 17 }
  expect coarser.joined(finer) == Range { low: 14, high: 17 }
}

test "a range could be no grade that lies beyond either of its ends" {
  expect Range { low: 16.51, high: 19.00 }.possible_grades() == [:second, :third]
}
