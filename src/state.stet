// The stored data, and the rules that every change to it has to follow.
import random
import server/saved_state
import server/store
import ./labels { LotName, SackNumber }
import ./refusal { Refusal }

pub data Lot {
  // All of the lot's sacks, in the order that they're to be sampled.
  draw: List<SackNumber>,
}

pub type State { lots: store.Table<LotName, Lot> = store.Table() }

pub State is store.Tables

pub const database = saved_state.Database<State>.new()

pub State is saved_state.Stored {
  // This runs after every change, and nothing is saved if a rule is broken.
  fn rules(before: State, after: State, edit tx: saved_state.Tx) {
    draws_are_fixed = after.lots.all_old_rows(before.lots, _ => false)
    tx.guard_rule("a lot's sacks are drawn only once", draws_are_fixed)
  }
}

// The seed has to be one that neither the buyer nor the herder can predict.
pub fn State.open_lot(edit self, name: LotName, sacks: SackNumber, seed: u64) -> Lot {
  if @lots.has(name) { fail Refusal.exists }

  var draw = List<SackNumber>(), rng = random.new(seed)
  for sack in 1..=sacks { draw.push(sack) }
  rng.shuffle(edit draw)

  lot = Lot { draw }
  @lots.insert(name, lot)
  lot
}
