// What one instrument has measured of one tuft. A passed check only shows that the instrument was
// right at that moment, so fibers stay unchecked until the next one.
import server/store
import ./fibers { Tally }

pub type Reading {
  pub readonly settled: Tally = Tally(),    // No later check can change these.
  pub readonly unchecked: Tally = Tally(),  // These came after the instrument's latest check.
}

pub Reading is store.Row

pub fn Reading.new() -> Reading { Reading {} }

pub fn Reading.tally(self) -> Tally { @settled.plus(@unchecked) }

pub fn Reading.total(self) -> Int { @settled.total() + @unchecked.total() }

// Usable fibers wait for the next check, and any others are rejected at once.
pub spec fn Reading.is_after_fibers(self, was: Reading, measured: Tally, is_usable: Bool) -> Bool {
  if is_usable {
    @settled == was.settled and @unchecked.has_added(was.unchecked, measured)
  } else {
    @unchecked == was.unchecked and @settled.has_rejected(was.settled, measured)
  }
}

// A check confirms or rejects every fiber that was waiting for it.
pub spec fn Reading.is_after_check(self, was: Reading, is_confirmed: Bool) -> Bool {
  @unchecked == Tally()
    and if is_confirmed {
      @settled.has_added(was.settled, was.unchecked)
    } else {
      @settled.has_rejected(was.settled, was.unchecked)
    }
}

// Returns how the fibers were counted.
pub fn Reading.add(edit self, measured: Tally, is_usable: Bool) -> Tally {
  claim @is_after_fibers(old self, measured, is_usable)
  claim if is_usable { result == measured } else { result.has_rejected(Tally(), measured) }

  if is_usable {
    @unchecked = @unchecked.plus(measured)
    return measured
  }

  @settled = @settled.plus(measured.all_rejected())
  measured.all_rejected()
}

// Nobody knows when an instrument began to read wrong, so all that it has measured since its last
// check is confirmed or rejected together.
pub fn Reading.settle(edit self, is_confirmed: Bool) {
  claim @is_after_check(old self, is_confirmed)

  @settled = @settled.plus(if is_confirmed { @unchecked } else { @unchecked.all_rejected() })
  @unchecked = Tally()
}

pub fn combined(readings: [Reading]) -> Tally {
  claim result.total() == readings.sum(reading => reading.total())

  var tally = Tally()
  for reading in readings { tally = tally.plus(reading.tally()) }
  tally
}
