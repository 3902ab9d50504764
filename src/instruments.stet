// What the server remembers about one instrument.
import server/store
import ./fibers { Microns }
import ./refusal { Refusal }

// How far from the reference sample's certified width an instrument may read.
pub const tolerance: Microns = 0.10

// The reference sample's certified mean width. It has to be down, since that's what is graded.
pub type Reference = Microns where 5 <= it <= 30

pub type Instrument {
  // An instrument numbers its messages from 1, and never starts again.
  pub readonly next_message: Int = 1,
  pub readonly passed_last_check: Bool = false,

  // The reference of that check. It's none before the first check, or if a release that kept no
  // references saved it.
  pub readonly checked_against: Reference? = none,
}

pub Instrument is store.Row

pub fn Instrument.new() -> Instrument { Instrument {} }

// Whether its latest check was a pass against this reference. One that was saved with no reference
// is trusted for any.
pub fn Instrument.has_passed_against(self, reference: Reference) -> Bool {
  claim if @checked_against is some(used) {
    result == (@passed_last_check and used.units == reference.units)
  } else {
    result == @passed_last_check
  }

  @passed_last_check and (@checked_against is none or @checked_against == reference)
}

// Uses up a message's number, so that the message can't be counted again if it's resent.
pub fn Instrument.take_message(edit self, number: Int) {
  // **Repeats.** Just the next number is taken, and it's never the next one again.
  claim succeeds == (number == old @next_message)
  claim @next_message == if succeeds { number + 1 } else { old @next_message }

  if number < @next_message { fail Refusal.repeat }
  if number > @next_message { fail Refusal.gap }
  @next_message += 1
}

// `measured` is the mean width that it read on the reference sample, or none if it couldn't.
pub fn Instrument.record_check(edit self, measured: Microns?, reference: Reference) {
  claim @passed_last_check
    == (measured is some(width) and -10 <= width.units - reference.units <= 10)
  claim @checked_against == reference
  claim @next_message == old @next_message

  @checked_against = reference
  @passed_last_check =
    measured is some(width) and reference - tolerance <= width <= reference + tolerance
}
