// The terms that the claims on verdicts use. These spell out their own numbers, and the code uses
// none of them, so that one slip can't change both.
part of verdicts

// What the verdict shows of the lot, if it has been sampled enough to show anything.
pub spec fn Verdict.finding(self) -> Finding? {
  match self {
    :final(given) => given.finding
    :finish(_, _) => none
    :sample(_, _, so_far) => so_far
    :check(_, found) | :undecided(found) => found
  }
}

// The sacks that were drawn before the first one that lacks its two tufts.
spec fn in_turn(lot: [Sack]) -> [Sack] {
  lot[..lot.find_where(sack => sack.tuft_means.size < 2) else lot.size]
}

spec fn is_weighed(lot: [Sack]) -> Bool {
  any sack in lot { sack.weight is not none }
}

spec fn is_finished(lot: [Sack]) -> Bool {
  every sack in lot { sack.unfinished is none }
}

// The lot has no weights, and a later sack that counts has fewer tufts than each of the first 30.
spec fn has_later_sack_behind(lot: [Sack]) -> Bool {
  not is_weighed(lot) and any i in 30..in_turn(lot).size {
    every j in 0..30 { lot[i].tuft_means.size < lot[j].tuft_means.size }
  }
}

// How many of the first sacks drawn have to count.
spec fn sacks_needed(lot: [Sack]) -> Int {
  if is_weighed(lot) { lot.size } else { min(30, lot.size) }
}

spec fn is_narrow(range: Range) -> Bool { range.high.units - range.low.units <= 40 }

// Some sack has its two tufts, though one that was drawn before it doesn't.
spec fn has_skipped_sack(lot: [Sack]) -> Bool {
  any sack in lot[in_turn(lot).size..] { sack.tuft_means.size >= 2 }
}

spec fn has_need(sack: Sack, need: Need) -> Bool {
  match need {
    :start => sack.tuft_means.size < 2
    :tuft => 2 <= sack.tuft_means.size < 100
    :down => sack.tuft_means.size < 2 and sack.tally.coarse > sack.tally.down
  }
}
