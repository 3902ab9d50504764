// The stored tables. Each job that reads or changes them is a part, in state/.
part state/grading, state/lots, state/messages, state/rules, state/tufts

import random
import server/saved_state
import server/store
import ./fibers { Microns, Tally }
import ./instruments { Instrument, Reference }
import ./labels { Label, LotName, SackNumber, TuftNumber }
import ./orders { TuftOrder }
import ./readings { Reading }
import ./refusal { Refusal }
import ./sacks { NumberedTuft, Sack, Weight }
import ./verdicts { FinalGrade, Verdict }

pub data Lot {
  // All of the lot's sacks, in the order that they're to be sampled.
  draw: List<SackNumber>,

  // What each sack weighs, in the order of their numbers. It's empty if the lot wasn't weighed.
  weights: List<Weight> = [],

  // The name of the buyer who opened it. It's none if a release that kept no owners saved the lot.
  owner: Text? = none,
}

// A tuft's label, and the name of the instrument that sent its fibers. It's a tuple so that the
// table can find the readings under a lot, a sack or a tuft.
type ReadingKey = (LotName, SackNumber, TuftNumber, Text)

// Claims name a key's parts with these. The code takes a key apart for itself.
spec fn lot_of(key: ReadingKey) -> LotName { key.0 }
spec fn sack_of(key: ReadingKey) -> SackNumber { key.1 }
spec fn tuft_of(key: ReadingKey) -> TuftNumber { key.2 }
spec fn sender_of(key: ReadingKey) -> Text { key.3 }

spec fn key_of(label: Label, sender: Str) -> ReadingKey {
  (label.lot, label.sack, label.tuft, sender)
}

data ReadingIndexes { unchecked_by: store.Index<Text> }

ReadingIndexes is store.Indexes<ReadingKey, Reading> {
  fn add_keys(edit self, key: ReadingKey, reading: Reading) {
    (_, _, _, sender) = key
    if reading.unchecked.total() > 0 { @unchecked_by.add(sender) }
  }
}

type Readings = store.Table<ReadingKey, Reading, store.InMemory, ReadingIndexes>
type TuftOrders = store.Table<(LotName, SackNumber), TuftOrder>

pub type State {
  lots: store.Table<LotName, Lot> = store.Table(),
  finals: store.Table<LotName, FinalGrade> = store.Table(),
  instruments: store.Table<Text, Instrument> = store.Table(),
  sign_ins: store.Table<Text, Int> = store.Table(),  // how many each instrument has made
  readings: Readings = store.Table(),
  tuft_orders: TuftOrders = store.Table(),

  // This is counted apart from the readings, so that `rules` can compare the two.
  fibers_received: Int = 0,
}

pub State is store.Tables

pub const database = saved_state.Database<State>.new()
