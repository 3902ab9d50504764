// The textbook statistics that the estimate is built from.

pub fn mean(values: [F64]) -> F64 {
  require values.size >= 1

  values.sum() / F64(values.size)
}

// The sample variance.
pub fn variance(values: [F64]) -> F64 {
  require values.size >= 2

  center = mean(values)
  values.sum(value => (value - center).powi(2)) / F64(values.size - 1)
}

// Student's t for a two-sided 99% interval, rounded up, for 1 to 30 degrees of freedom.
const t_table: List<F64> = [
  63.657, 9.925, 5.841, 4.605, 4.033, 3.708, 3.500, 3.356, 3.250, 3.170,
  3.106, 3.055, 3.013, 2.977, 2.947, 2.921, 2.899, 2.879, 2.861, 2.846,
  2.832, 2.819, 2.808, 2.797, 2.788, 2.779, 2.771, 2.764, 2.757, 2.750,
]

// Half the width of a 99% confidence interval. Degrees of freedom are rounded down to a row of the
// table, which errs on the wide side.
pub fn margin(error_variance: F64, degrees_of_freedom: F64) -> F64 {
  // A whole number that a division left just short shouldn't lose a row.
  row = (degrees_of_freedom + 1e-9).to_int_clamped(1, t_table.size)
  t_table[row - 1] * error_variance.sqrt()
}
