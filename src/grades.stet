// The grades, which go by the mean width of a lot's down.
import ./fibers { Microns }

pub type Grade = superfine | first | second | third | ungraded

// The buyer's table, in hundredths of a micron.
pub spec fn covers(grade: Grade, width: Microns) -> Bool {
  match grade {
    :superfine => width.units <= 1_550
    :first => 1_551 <= width.units <= 1_650
    :second => 1_651 <= width.units <= 1_750
    :third => 1_751 <= width.units <= 1_900
    :ungraded => 1_901 <= width.units
  }
}

// A width on a boundary gets the finer grade.
pub fn grade_of(width: Microns) -> Grade {
  claim covers(result, width)

  if width <= 15.50 { return :superfine }
  if width <= 16.50 { return :first }
  if width <= 17.50 { return :second }
  if width <= 19.00 { return :third }
  :ungraded
}

// The widths that a lot's fineness could be. Both ends are included.
pub data Range { low: Microns, high: Microns } where low <= high

pub spec fn Range.holds(self, inner: Range) -> Bool { @low <= inner.low and inner.high <= @high }

// Returns none unless the whole range fits one grade.
pub fn Range.grade(self) -> Grade? {
  claim every grade: Grade {
    (result == grade) == (covers(grade, @low) and covers(grade, @high))
  }

  if grade_of(@low) == grade_of(@high) { grade_of(@low) } else { none }
}

// From the finest to the coarsest.
pub fn Range.possible_grades(self) -> List<Grade> {
  // No grade that the lot could deserve is left out.
  claim every width: Microns {
    every grade: Grade {
      if @low <= width <= @high and covers(grade, width) { result.has(grade) }
    }
  }

  Grade.all.filter(grade => Int(grade_of(@low)) <= Int(grade) <= Int(grade_of(@high)))
}

// The narrowest range that covers both.
pub fn Range.joined(self, other: Range) -> Range {
  claim result.holds(self) and result.holds(other)
  claim every wider: Range {
    if wider.holds(self) and wider.holds(other) { wider.holds(result) }
  }

  Range { low: min(@low, other.low), high: max(@high, other.high) }
}
