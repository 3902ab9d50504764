// The textbook statistics that the estimate is built from.

pub fn mean(values: [F64]) -> F64 {
  require values.size >= 1

  values.sum() / F64(values.size)
}

// The sample variance.
pub fn variance(values: [F64]) -> F64 {
  require values.size >= 2

  center = mean(values)
  values.sum(value => (value - center).powi(2)) / F64(values.size - 1)
}
