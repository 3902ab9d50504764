// Signs an instrument in, and takes its fibers and its checks.
part of state

// A check settles all of an instrument's unchecked tufts in one change, which other writers wait
// for.
const max_unchecked_tufts = 10_000

// How an instrument's check went, and how many fibers that confirmed and rejected.
pub data CheckOutcome { has_passed: Bool, confirmed: Int = 0, rejected: Int = 0 }

// One sign-in by an instrument. They're numbered from 1.
pub type Session { pub readonly instrument: Text, number: Int }

pub fn State.instrument(self, name: Str) -> Instrument { @instruments.get(name) else Instrument() }

// Only the latest of an instrument's sessions may send messages. An earlier one may still have some
// on their way, which would take the numbers that the instrument is about to use.
fn State.is_latest(self, session: Session) -> Bool {
  @sign_ins.get(session.instrument) == session.number
}

pub fn State.sign_in(edit self, name: Str) -> Session {
  // The new session replaces all of this instrument's earlier ones, and no other instrument's.
  claim result.instrument == name and @is_latest(result)
  claim result.number > ((old @sign_ins).row(name) else 0)
  claim @sign_ins.differs_only_at(old @sign_ins, name)

  number = (@sign_ins.get(name) else 0) + 1
  @sign_ins.put(name, number)
  Session { instrument: name, number }
}

// Returns how the fibers were counted.
pub fn State.add_fibers(
  edit self,
  session: Session,
  number: Int,
  label: Label,
  widths: [Microns?],
  reference: Reference,
) -> Tally {
  claim if succeeds {
    (old self).is_latest(session)
      and number == (old self).instrument(session.instrument).next_message
      and @instrument(session.instrument).next_message == number + 1
      and @fibers_received == old @fibers_received + widths.size
  }

  // It accepts the next message for any sack that exists, unless the instrument is at its limit.
  claim if (old self).is_latest(session)
      and number == (old self).instrument(session.instrument).next_message
      and old @lots.row(label.lot) is some(lot)
      and label.sack <= lot.draw.size
      and (old @readings).rows_with(it => it.unchecked_by, session.instrument).size() < 10_000 {
    succeeds
  }

  // The fibers go to the tuft on their label, in a sack that the lot has, and to no other.
  spec labeled = key_of(label, session.instrument)
  claim if succeeds {
    @lots.row(label.lot) is some(lot) and label.sack <= lot.draw.size
  }

  claim if succeeds { @readings.differs_only_at(old @readings, labeled) }

  // **The check before.** They're usable only after a pass against the server's reference, and
  // until the lot's grade is saved.
  claim if succeeds {
    @readings.row(labeled) is some(now)
      and now.is_after_fibers(
        (old @readings).row(labeled) else Reading(),
        fibers.tally(widths),
        (old self).instrument(session.instrument).has_passed_against(reference)
          and @finals.row(label.lot) is none,
      )
  }

  // **A tuft's place.** It goes last in its sack as it reaches 100 fibers of down, and otherwise no
  // tuft moves.
  spec in_sack = (label.lot, label.sack)
  claim if succeeds {
    had = tuft_at(old @readings, label).down
    if had < 100 <= had + result.down {
      @tuft_orders.differs_only_at(old @tuft_orders, in_sack)
        and @tuft_orders.row(in_sack) is some(order)
        and order.has_put_last((old @tuft_orders).row(in_sack) else TuftOrder(), label.tuft)
    } else {
      identical(@tuft_orders, old @tuft_orders)
    }
  }

  // Sending fibers is no way to pass a check, or to change what one was against.
  claim every name: Text {
    @instrument(name).passed_last_check == (old self).instrument(name).passed_last_check
      and @instrument(name).checked_against == (old self).instrument(name).checked_against
  }

  if not @is_latest(session) { fail Refusal.replaced }

  sender = session.instrument
  var instrument = @instrument(sender)
  instrument.take_message(number)
  if label.sack > @lot(label.lot).draw.size { fail Refusal.missing }

  key: ReadingKey = (label.lot, label.sack, label.tuft, sender)
  var reading = @readings.get(key) else Reading()
  is_at_limit = @readings.count_by(it => it.unchecked_by, sender) >= max_unchecked_tufts
  if is_at_limit and reading.unchecked.total() == 0 { fail Refusal.check }

  is_usable = instrument.has_passed_against(reference) and not @is_final(label.lot)
  counted = reading.add(fibers.tally(widths), is_usable)
  tuft = tuft_at(@readings, label)
  if not sacks.has_enough_down(tuft) and sacks.has_enough_down(tuft.plus(counted)) {
    var order = @tuft_orders.get((label.lot, label.sack)) else TuftOrder()
    order.put_last(label.tuft)
    @tuft_orders.put((label.lot, label.sack), order)
  }

  @readings.put(key, reading)
  @instruments.put(sender, instrument)
  @fibers_received += widths.size
  counted
}

pub fn State.add_check(
  edit self,
  session: Session,
  number: Int,
  measured: Microns?,
  reference: Reference,
) -> CheckOutcome {
  claim succeeds
    == ((old self).is_latest(session)
      and number == (old self).instrument(session.instrument).next_message)
  claim if succeeds {
    result.has_passed == (measured is some(width) and -10 <= width.units - reference.units <= 10)
      and @instrument(session.instrument).passed_last_check == result.has_passed
      and @instrument(session.instrument).checked_against == reference
      and @instrument(session.instrument).next_message == number + 1
      and @instruments.differs_only_at(old @instruments, session.instrument)
  }

  // **The check after.** It settles all of this instrument's unchecked fibers, in every lot, and
  // leaves all other fibers alone. It confirms them just if it and the check before them both
  // passed against this reference.
  claim if succeeds {
    every key: ReadingKey {
      is_checked(
        (old @readings).row(key),
        @readings.row(key),
        sender_of(key) == session.instrument,
        result.has_passed
          and (old self).instrument(session.instrument).has_passed_against(reference),
      )
    }
  }

  if not @is_latest(session) { fail Refusal.replaced }

  sender = session.instrument
  var instrument = @instrument(sender)
  instrument.take_message(number)
  had_passed = instrument.has_passed_against(reference)
  instrument.record_check(measured, reference)
  has_passed = instrument.passed_last_check
  confirms = had_passed and has_passed
  @instruments.put(sender, instrument)

  var settled = 0
  waiting = @readings.all_with_key(it => it.unchecked_by, sender).keys()
  for done, key in waiting {
    invariant every other: ReadingKey {
      if waiting[..done].has(other) {
        sender_of(other) == sender
          and is_checked((old @readings).row(other), @readings.row(other), true, confirms)
      } else {
        @readings.row(other) == (old @readings).row(other)
      }
    }

    var reading = @readings.get(key) else panic("an index only has the keys of rows")
    settled += reading.unchecked.total()
    reading.settle(confirms)
    @readings.put(key, reading)
  }

  if confirms {
    CheckOutcome { has_passed, confirmed: settled }
  } else {
    CheckOutcome { has_passed, rejected: settled }
  }
}

// What a check does to one reading. `is_own` is true if the checked instrument made it.
spec fn is_checked(was: Reading?, now: Reading?, is_own: Bool, confirms: Bool) -> Bool {
  if is_own and was is some(earlier) and earlier.unchecked.total() > 0 {
    now is some(later) and later.is_after_check(earlier, confirms)
  } else {
    now == was
  }
}
