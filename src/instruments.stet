// What the server remembers about one instrument.
import server/store
import ./refusal { Refusal }

pub type Instrument {
  // An instrument numbers its messages from 1, and never starts again.
  pub readonly next_message: Int = 1,
}

pub Instrument is store.Row

pub fn Instrument.new() -> Instrument { Instrument {} }

// Uses up a message's number, so that the message can't be counted again if it's resent.
pub fn Instrument.take_message(edit self, number: Int) {
  if number < @next_message { fail Refusal.repeat }
  if number > @next_message { fail Refusal.gap }
  @next_message += 1
}
