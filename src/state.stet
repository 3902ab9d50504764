// The stored data, and the rules that every change to it has to follow.
import random
import server/saved_state
import server/store
import ./fibers { Microns, Tally }
import ./instruments { Instrument }
import ./labels { Label, LotName, SackNumber, TuftNumber }
import ./refusal { Refusal }

pub data Lot {
  // All of the lot's sacks, in the order that they're to be sampled.
  draw: List<SackNumber>,
}

// The last part is the name of the instrument that measured the tuft.
type ReadingKey = (LotName, SackNumber, TuftNumber, Text)

pub type State {
  lots: store.Table<LotName, Lot> = store.Table(),
  instruments: store.Table<Text, Instrument> = store.Table(),
  readings: store.Table<ReadingKey, Tally> = store.Table(),

  // This is counted apart from the readings, so that `rules` can compare the two.
  fibers_received: Int = 0,
}

pub State is store.Tables

pub const database = saved_state.Database<State>.new()

pub State is saved_state.Stored {
  // This runs after every change, and nothing is saved if a rule is broken.
  fn rules(before: State, after: State, edit tx: saved_state.Tx) {
    draws_are_fixed = after.lots.all_old_rows(before.lots, _ => false)
    tx.guard_rule("a lot's sacks are drawn only once", draws_are_fixed)

    newly_counted = after.readings.total_change(before.readings, reading => reading.total())
    newly_received = i128(after.fibers_received) - before.fibers_received
    tx.guard_rule("every fiber is counted once", newly_counted == newly_received)
  }
}

// ## Lots

pub fn State.lot(self, name: LotName) -> Lot { @lots.get(name) else fail Refusal.missing }

// The seed has to be one that neither the buyer nor the herder can predict.
pub fn State.open_lot(edit self, name: LotName, sacks: SackNumber, seed: u64) -> Lot {
  if @lots.has(name) { fail Refusal.exists }

  var draw = List<SackNumber>(), rng = random.new(seed)
  for sack in 1..=sacks { draw.push(sack) }
  rng.shuffle(edit draw)

  lot = Lot { draw }
  @lots.insert(name, lot)
  lot
}

// Adds up all of the fibers that were sent for a lot.
pub fn State.count(self, name: LotName) -> Tally {
  if not @lots.has(name) { fail Refusal.missing }

  var total = Tally()
  for row in @readings.all().under(name) { total = total.plus(row.value()) }
  total
}

// ## Instruments

pub fn State.instrument(self, name: Str) -> Instrument { @instruments.get(name) else Instrument() }

// Returns how the fibers were counted.
pub fn State.add_fibers(
  edit self,
  sender: Str,
  number: Int,
  label: Label,
  widths: [Microns?],
) -> Tally {
  var instrument = @instrument(sender)
  instrument.take_message(number)
  if label.sack > @lot(label.lot).draw.size { fail Refusal.missing }

  counted = fibers.tally(widths)
  key: ReadingKey = (label.lot, label.sack, label.tuft, sender)
  earlier = @readings.get(key) else Tally()
  @readings.put(key, earlier.plus(counted))
  @instruments.put(sender, instrument)
  @fibers_received += widths.size
  counted
}
