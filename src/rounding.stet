// Rounds the statistics' floats to widths. A proof can follow these, which it can't do for
// `Microns.from_float`. Their claims are in hundredths of a micron, and allow for a float's error.
import ./fibers { Microns }

pub fn down(width: F64) -> Microns {
  require width.abs() <= 1e5
  claim -1.000_001 <= F64(result.units) - width * 100.0 <= 0.000_001

  Microns.units(whole((width * 100.0).floor()))
}

pub fn up(width: F64) -> Microns {
  require width.abs() <= 1e5
  claim -0.000_001 <= F64(result.units) - width * 100.0 <= 1.000_001

  Microns.units(whole((width * 100.0).ceil()))
}

// A tie goes to the even hundredth. Going by billionths keeps a float's error from hiding one.
pub fn nearest(width: F64) -> Microns {
  require width.abs() <= 1e5
  claim (F64(result.units) - width * 100.0).abs() <= 0.500_001

  billionths = whole((width * 1e9).round())
  Microns.units(billionths.mul_div(1, 10_000_000, :half_even) else never)
}

fn whole(rounded: F64) -> Int { rounded.to_int() else panic("a width is small and finite") }
