// Steps toward the proof of `judge`. None of these is a rule.
part of verdicts

proof fn unweighed_sacks_count_alike(lot: [Sack]) {
  spec drawn = in_turn(lot)
  spec behind = rounds.progress(drawn).behind
  spec sample = rounds.sample(drawn)

  require not drawn.is_empty()

  claim if not is_weighed(lot) {
    sample.sum(taken => taken.tuft_means.size) == drawn[behind].tuft_means.size * drawn.size
  }

  claim has_later_sack_behind(lot) == (not is_weighed(lot) and behind >= 30)

  if not is_weighed(lot) {
    // No sack has fewer tufts than the one at `behind`.
    prove every sack in drawn { sack.tufts() >= drawn[behind].tufts() }

    // Every sack before it has more, which is why its place tells whether a later sack is behind.
    prove every sack in drawn[..behind] { sack.tufts() > drawn[behind].tufts() }
  }
}

proof fn whole_sample_adds_what_was_picked(lot: [Sack]) {
  spec drawn = in_turn(lot)

  require not drawn.is_empty()

  claim whole_sample(lot).size >= drawn.size
  claim (whole_sample(lot).size > drawn.size) == has_skipped_sack(lot)

  // Once every sack has given all of its tufts, none was picked.
  claim if drawn.size == lot.size and lot[rounds.progress(drawn).behind].tuft_means.size == 100 {
    identical(rounds.sample(drawn), whole_sample(lot))
  }
}

// Both samples meet what `estimates.estimate` requires, so the claims can speak of their estimates.
proof fn samples_can_be_estimated(lot: [Sack]) {
  require not in_turn(lot).is_empty() and in_turn(lot).size >= sacks_needed(lot)
  claim can_be_estimated(rounds.sample(in_turn(lot)), lot.size)
  claim can_be_estimated(whole_sample(lot), lot.size)

  whole_sample_adds_what_was_picked(lot)
}

spec fn can_be_estimated(sampled: [Portion], lot_size: Int) -> Bool {
  sampled.all(sack => sack.tuft_means.size >= 2)
    and min(2, lot_size) <= sampled.size <= lot_size
    and (sampled.size == lot_size or sampled.all(sack => sack.weight == sampled[0].weight))
}
