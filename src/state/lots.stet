// Opens a lot with its draw, and corrects its weights.
part of state

pub fn State.lot(self, name: LotName) -> Lot { @lots.get(name) else fail Refusal.missing }

// The draw has a place for each sack and no more, so one that has them all has none twice.
fn Lot.has_each_sack(self) -> Bool {
  not @draw.is_empty() and every sack in 1..@draw.size + 1 { @draw.any(drawn => drawn == sack) }
}

fn Lot.weighs_all_or_none(self) -> Bool { @weights.is_empty() or @weights.size == @draw.size }

fn Lot.weight_of(self, sack: SackNumber) -> Weight? {
  if @weights.is_empty() { none } else { @weights[sack - 1] }
}

// The seed has to be one that neither the buyer nor the herder can predict.
pub fn State.open_lot(
  edit self,
  buyer: Str,
  name: LotName,
  sacks: SackNumber,
  seed: u64,
  weights: [Weight] = [],
) -> Lot {
  require weights.is_empty() or weights.size == sacks
  claim succeeds == ((old @lots).row(name) is none)

  // **The draw** has each of the lot's sacks exactly once, and the buyer is told the one that's
  // saved.
  claim if succeeds {
    result.draw.size == sacks and every sack in 1..sacks + 1 { result.draw.count_of(sack) == 1 }
  }

  claim if succeeds { @lots.row(name) == result and result.weights == weights }
  claim if succeeds { result.owner is some(owner) and owner == buyer }

  if @lots.has(name) { fail Refusal.exists }

  lot = Lot { draw: draw_sacks(sacks, seed), weights, owner: buyer }
  @lots.insert(name, lot)
  lot
}

fn draw_sacks(sacks: SackNumber, seed: u64) -> List<SackNumber> {
  // For the proofs of `open_lot` and `draws_are_whole`.
  claim result.size == sacks
  claim every sack in 1..sacks + 1 { result.has(sack) and result.count_of(sack) == 1 }

  var draw = List<SackNumber>(), rng = random.new(seed)
  for i in 0..sacks {
    invariant every sack: SackNumber {
      draw.count_of(sack) == if sack <= i { 1 } else { 0 }
    }

    draw.push(i + 1)
  }

  rng.shuffle(edit draw)
  draw
}

// Whoever has seen some of a lot's widths could choose its grade by choosing its weights, so
// they're fixed from its first fiber on.
pub fn State.correct_weight(
  edit self,
  buyer: Str,
  name: LotName,
  sack: SackNumber,
  weight: Weight,
) -> Lot {
  // It's refused just for a sack that doesn't exist, or else for another buyer's lot, or else for
  // one whose weights are fixed.
  claim if (old @lots).row(name) is some(was) and sack <= was.draw.size {
    if was.owner is some(owner) and owner != buyer {
      fails Refusal.owner
    } else if was.weights.is_empty()
        or @finals.row(name) is not none
        or has_fibers(@readings, name) {
      fails Refusal.fixed
    } else {
      succeeds
    }
  } else {
    fails Refusal.missing
  }

  // **Just that weight.** The draw, the owner, the other sacks and the other lots stay as they
  // were.
  claim if succeeds {
    (old @lots).row(name) is some(was)
      and result.draw == was.draw
      and result.owner == was.owner
      and result.weights.size == was.weights.size
      and every i, now in result.weights {
        now == if i == sack - 1 { weight } else { was.weights[i] }
      }
  }

  claim if succeeds {
    @lots.row(name) == result and @lots.differs_only_at(old @lots, name)
  }

  claim identical(self, State { ..old self, lots: @lots })
  claim if fails { identical(self, old self) }

  // **No swaying.** Whatever is asked for, a lot that anyone has measured stays as it was.
  claim every key: ReadingKey {
    if (old @readings).row(key) is not none {
      @lots.row(lot_of(key)) == (old @lots).row(lot_of(key))
    }
  }

  // Nor does any lot that another buyer opened change.
  claim every other: LotName {
    if (old @lots).row(other) is some(was) and was.owner is some(owner) and owner != buyer {
      @lots.row(other) == was
    }
  }

  var lot = @lot(name)
  if sack > lot.draw.size { fail Refusal.missing }
  if lot.owner is some(owner) and owner != buyer { fail Refusal.owner }
  if lot.weights.is_empty() or @is_final(name) or is_measured(@readings, name) {
    fail Refusal.fixed
  }

  // The store's rules look at this whole row again once it's changed, and a proof can't assume that
  // it kept them when it was saved. `open_lot` always does, so only damaged data could panic here.
  if not lot.has_each_sack() or not lot.weighs_all_or_none() {
    panic("a lot is saved with a whole draw, and with a weight for every sack or none")
  }

  lot.weights[sack - 1] = weight
  @lots.put(name, lot)
  lot
}

// Rejected fibers count too, or failing a check would be a way to unfix the weights.
fn is_measured(readings: Readings, name: LotName) -> Bool {
  claim result == has_fibers(readings, name)

  readings.count_under(name) > 0
}

// Some instrument has a reading of one of the lot's tufts.
spec fn has_fibers(readings: Readings, name: LotName) -> Bool {
  any key: ReadingKey { lot_of(key) == name and readings.row(key) is not none }
}
