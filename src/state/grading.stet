// Judges a stored lot, and saves its grade once that is final.
part of state

fn State.is_final(self, name: LotName) -> Bool { @finals.has(name) }

// Returns none if the lot has earned a final grade, which `judge_and_save` has to save first.
pub fn State.verdict_without_saving(self, name: LotName) -> Verdict? {
  // **Final for good.** Just the saved grade is ever called final, and it always is.
  claim if succeeds and result is some(:final(told)) { @finals.row(name) == told }
  claim if @finals.row(name) is some(saved) { succeeds and result == Verdict.final(saved) }

  if @finals.get(name) is some(saved) { return Verdict.final(saved) }

  verdict = judge_stored(@readings, @tuft_orders, name, @lot(name))
  if verdict is :final(_) { none } else { verdict }
}

// Judges a lot, and saves its grade if that's final.
pub fn State.judge_and_save(edit self, name: LotName) -> Verdict {
  // A lot that exists is always judged, and it has a saved grade just when it's called final.
  claim if (old @lots).row(name) is not none { succeeds }
  claim if succeeds {
    if result is :final(given) { @finals.row(name) == given } else { @finals.row(name) is none }
  }

  claim if (old @finals).row(name) is some(saved) { succeeds and result == :final(saved) }

  // Until then, the verdict is worked out from the lot's stored fibers.
  claim if succeeds and (old @finals).row(name) is none {
    @lots.row(name) is some(lot) and result == judge_stored(@readings, @tuft_orders, name, lot)
  }

  claim identical(@finals, old @finals) or @finals.differs_only_at(old @finals, name)

  if @finals.get(name) is some(saved) { return :final(saved) }

  verdict = judge_stored(@readings, @tuft_orders, name, @lot(name))
  if verdict is :final(grade) { @finals.insert(name, grade) }
  verdict
}

// No fiber of the lot is waiting for a check.
spec fn is_all_checked(readings: Readings, name: LotName) -> Bool {
  every key: ReadingKey {
    if lot_of(key) == name and readings.row(key) is some(reading) { reading.unchecked.total() == 0 }
  }
}

// What the lot's stored fibers come to. A grade that this calls final may not have been saved yet,
// so it's private.
fn judge_stored(readings: Readings, orders: TuftOrders, name: LotName, lot: Lot) -> Verdict {
  // What's proved of `verdicts.judge` holds of the whole stored lot.
  claim result
    == verdicts.judge(sacks_in(readings, orders, name, lot), unchecked_by(readings, name))
  claim if result is :final(_) | :undecided(_) { is_all_checked(readings, name) }

  // **Several sacks.** Each of the first 30 in the draw has two tufts with 100 fibers of down, and
  // so has every sack of a weighed lot.
  claim if result is :final(_) {
    every i in 0..if lot.weights.is_empty() { min(30, lot.draw.size) } else { lot.draw.size } {
      tufts_of(readings, name, lot.draw[i]).values().count(tuft => tuft.down >= 100) >= 2
    }
  }

  // **No tuft left out.** There's no grade, nor any figure, while any sack has a tuft with 50
  // fibers of down that doesn't count.
  claim if result.finding() is not none {
    every sack in lot.draw {
      every _, tuft in tufts_of(readings, name, sack) { tuft.down < 50 or tuft.down >= 100 }
    }
  }

  verdicts.judge(sacks_in(readings, orders, name, lot), unchecked_by(readings, name))
}

fn unchecked_by(readings: Readings, name: LotName) -> List<Text> {
  claim result.is_empty() == is_all_checked(readings, name)

  var names = Set<Text>()
  for row in readings.all().under(name) {
    invariant names.is_empty() or not is_all_checked(readings, name)
    invariant every key: ReadingKey {
      if lot_of(key) == name
          and readings.row(key) is some(reading)
          and reading.unchecked.total() > 0 {
        _rest.rows_left().has(key) or not names.is_empty()
      }
    }

    if row.value().unchecked.total() > 0 {
      (_, _, _, sender) = row.key()
      names.add(sender)
    }
  }

  names.keys().sorted()
}
