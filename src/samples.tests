// Helpers that make tufts and sacks for the other tests.
import ./fibers { Microns, Tally }
import ./labels { SackNumber }
import ./sacks { Sack, Weight }

// A tuft whose fibers all have one width.
pub fn tuft(width: Microns, size: Size = 100) -> Tally {
  fibers.tally(List<Microns?>.filled(size, width))
}

// A sack with a tuft of each of these widths.
pub fn sack(number: SackNumber, widths: [Microns], weight: Weight? = none) -> Sack {
  Sack(number, widths.map(width => tuft(width)), weight)
}
