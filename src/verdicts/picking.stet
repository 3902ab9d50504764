// The proof that choosing which sacks to open, or to go back to, decides nothing.
part of verdicts

// Take a lot whose first sacks have each given just what they owe by some
// round. Then take the same lot after someone has opened others out of their turn, or gone back to
// some of those first sacks without completing the next round. If that leaves it with a final
// grade, it's the one that the draw alone gives.
pub proof fn picking_decides_nothing(
  fair: [Sack],
  picked: [Sack],
  round: Round,
  unchecked_by: [Text],
) {
  require fair.size == picked.size and in_turn(fair).size == in_turn(picked).size
  require every i, sack in fair { sack.weight == picked[i].weight }
  require is_finished(fair) or not is_finished(picked)
  require every sack in fair[in_turn(fair).size..] { sack.tuft_means.size < 2 }
  require every i, sack in in_turn(fair) {
    tufts = rounds.owed(sack.relative_weight(), rounds.heaviest(in_turn(fair)), round)
    picked[i].tuft_means.size >= tufts
      and identical(sack.tuft_means[..], picked[i].tuft_means[..tufts])
  }

  require not in_turn(picked).is_empty() and rounds.progress(in_turn(picked)).round == round

  claim if judge(fair, unchecked_by) returns by_draw
      and judge(picked, unchecked_by) returns verdict {
    if verdict is :final(given) {
      by_draw is :final(deserved)
        and deserved.grade == given.grade
        and deserved.finding.mean == given.finding.mean
    }
  }

  // Nor can they get a lot given up on, unless the draw alone would have it so.
  claim if judge(fair, unchecked_by) returns by_draw
      and judge(picked, unchecked_by) returns verdict {
    if verdict is :undecided(_) { by_draw is :undecided(_) }
  }

  // With nothing picked, the sampled sacks are just those in turn, so nothing widens the range.
  spec turn = in_turn(fair).size
  prove identical(fair.filter(sack => sack.is_sampled()), in_turn(fair))

  // Both lots have completed the same round.
  spec drawn = in_turn(fair)
  prove every i in 0..turn {
    drawn[i].relative_weight() == in_turn(picked)[i].relative_weight()
  }

  prove rounds.progress(drawn).round >= round
  prove rounds.progress(drawn).round <= round

  // So they have the same sample, and it's all that the fair one has.
  prove every i in 0..turn {
    identical(rounds.sample(drawn)[i].tuft_means, fair[i].tuft_means)
  }

  prove every i in 0..turn { identical(rounds.sample(drawn)[i], whole_sample(fair)[i]) }
  prove identical(rounds.sample(in_turn(fair)), rounds.sample(in_turn(picked)))
  prove identical(rounds.sample(in_turn(fair)), whole_sample(fair))

  // They need the same sacks too.
  prove every i in 0..fair.size { fair[i].weight == picked[i].weight }
  prove sacks_needed(fair) == sacks_needed(picked)

  // Sacks that count alike have given alike in the fair lot, so none is behind.
  prove if not is_weighed(fair) {
    every sack in drawn { sack.relative_weight() == 1 }
  }

  prove not has_later_sack_behind(fair)

  // If the picked lot has figures, so has the fair one.
  prove if judge(fair, unchecked_by) returns by_draw
      and judge(picked, unchecked_by) returns verdict
      and verdict.finding() is not none {
    is_finished(fair) and by_draw.finding() is not none
  }

  final_grade_fits_its_range(fair, unchecked_by)
  final_grade_fits_its_range(picked, unchecked_by)
}

// A final grade covers every width in its range, so it covers both ends.
proof fn final_grade_fits_its_range(lot: [Sack], unchecked_by: [Text]) {
  require not lot.is_empty()
  claim if judge(lot, unchecked_by) returns verdict and verdict is :final(given) {
    given.finding.range.grade() == given.grade
  }

  prove if judge(lot, unchecked_by) returns verdict and verdict is :final(given) {
    grades.covers(given.grade, given.finding.range.low)
      and grades.covers(given.grade, given.finding.range.high)
  }
}
