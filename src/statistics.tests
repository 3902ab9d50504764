import math { pi }

// The chance that Student's t lies between -t and t. This is the exact series for whole degrees of
// freedom (Abramowitz and Stegun, 26.7.3 and 26.7.4), so it owes nothing to `t_table`.
fn confidence(t: F64, freedom: Int) -> F64 {
  angle = (t / F64(freedom).sqrt()).atan()
  is_odd = freedom % 2 == 1

  var series = 0.0, term = if is_odd { angle.cos() } else { 1.0 }
  for power in freedom % 2..freedom - 1 by 2 {
    series += term
    term *= angle.cos().powi(2) * F64(power + 1) / F64(power + 2)
  }

  if is_odd { 2.0 / pi * (angle + angle.sin() * series) } else { angle.sin() * series }
}

test "each row of the table is the least that gives 99%, to three decimals" {
  freedom = each(1..31)
  t = margin(1.0, F64(freedom))
  expect confidence(t, freedom) >= 0.99
  expect confidence(t - 0.001, freedom) < 0.99
}

// The largest lot's tufts have 99,000 degrees of freedom.
test "a sample that's larger than the table still gets 99%" {
  freedom = each(31, 100, 99_000)
  expect confidence(margin(1.0, F64(freedom)), freedom) >= 0.99
}

test "part of a degree of freedom earns nothing, unless only rounding left it short" {
  expect margin(1.0, 4.99) == margin(1.0, 4.0)
  expect margin(1.0, 5.0 - 1e-12) == margin(1.0, 5.0)
}

test "a margin grows with the square root of the variance" {
  expect margin(4.0, 10.0) == 2.0 * margin(1.0, 10.0)
}
