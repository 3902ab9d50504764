// Helpers that make tufts and sacks for the other tests.
import ./fibers { Microns, Tally }
import ./labels { SackNumber }
import ./sacks { NumberedTuft, Sack, Weight }

// A tuft whose fibers all have one width.
pub fn tuft(width: Microns, size: Size = 100) -> Tally {
  fibers.tally(List<Microns?>.filled(size, width))
}

// A sack whose tufts are numbered in the order that they count.
pub fn sack_of(number: SackNumber, tufts: [Tally], weight: Weight? = none) -> Sack {
  Sack(
    number,
    List.filled_by(tufts.size, i => NumberedTuft { key: i + 1, value: tufts[i] }),
    weight,
  )
}

// A sack with a tuft of each of these widths.
pub fn sack(number: SackNumber, widths: [Microns], weight: Weight? = none) -> Sack {
  sack_of(number, widths.map(width => tuft(width)), weight)
}
