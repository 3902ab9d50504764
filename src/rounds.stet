// Sacks give their tufts in rounds, the heavier ones more often. Sacks that count alike each give
// one in every round.
import ./estimates { Portion }
import ./labels
import ./sacks { RelativeWeight, Sack }

// By this round, even the lightest sack beside the heaviest owes all of its tufts.
const last_round = labels.max_tufts * 100_000

pub type Round = Int where 1 <= it <= last_round

pub fn heaviest(drawn: [Sack]) -> RelativeWeight {
  require not drawn.is_empty()
  claim every sack in drawn { sack.relative_weight() <= result }
  claim any sack in drawn { sack.relative_weight() == result }

  (drawn.max_by(sack => sack.relative_weight()) else never).relative_weight()
}

// How many tufts a sack owes by the end of a round.
pub fn owed(weight: RelativeWeight, heaviest_weight: RelativeWeight, round: Round) -> Size {
  // It's the fewest that cover the sack's part of the rounds, within 2 to 100.
  claim 2 <= result <= 100
  claim result == 100 or result * heaviest_weight >= round * weight
  claim result == 2 or (result - 1) * heaviest_weight < round * weight
  claim if weight == heaviest_weight and 2 <= round <= 100 { result == round }

  (round * weight).ceil_div(heaviest_weight).clamp(sacks.min_tufts_per_sack, labels.max_tufts)
}

// The last round for which a sack has given all that it owes.
fn completed_by(sack: Sack, heaviest_weight: RelativeWeight) -> Round {
  require sack.is_sampled() and sack.relative_weight() <= heaviest_weight

  // For the proof of `progress`.
  claim every round: Round {
    (round <= result) == (owed(sack.relative_weight(), heaviest_weight, round) <= sack.tufts())
  }

  if sack.tufts() == labels.max_tufts { return last_round }
  sack.tufts() * heaviest_weight / sack.relative_weight()
}

// Whether one of these sacks has yet to give what it owes by this round.
pub spec fn is_short(sack: Sack, drawn: [Sack], round: Round) -> Bool {
  sack.tuft_means.size < owed(sack.relative_weight(), heaviest(drawn), round)
}

// How far the rounds have got.
pub data Progress {
  // The last round that every sack has completed.
  round: Round,

  // The place in the draw of the first sack that's short of the next round. It's 0 once every sack
  // has given all of its tufts.
  behind: Size,
}

pub fn progress(drawn: [Sack]) -> Progress {
  require not drawn.is_empty() and drawn.all(sack => sack.is_sampled())
  claim result.behind < drawn.size
  claim every sack in drawn { not is_short(sack, drawn, result.round) }
  claim if result.round == last_round {
    every sack in drawn { sack.tuft_means.size == 100 }
  } else {
    is_short(drawn[result.behind], drawn, result.round + 1)
      and every sack in drawn[..result.behind] { not is_short(sack, drawn, result.round + 1) }
  }

  heaviest_weight = heaviest(drawn)
  completed = drawn.map(sack => completed_by(sack, heaviest_weight))
  behind = completed.find_min_by(round => round) else never
  Progress { round: completed[behind], behind }
}

// What each sack owed by the last round that all have completed, starting with its first tuft. If
// every tuft counted, going back to just the sacks that look fine would undo their luck and keep
// that of the rest.
pub fn sample(drawn: [Sack]) -> List<Portion> {
  require not drawn.is_empty() and drawn.all(sack => sack.is_sampled())
  claim result.size == drawn.size
  claim every i, taken in result {
    tufts = owed(drawn[i].relative_weight(), heaviest(drawn), progress(drawn).round)
    taken.weight == drawn[i].relative_weight()
      and identical(taken.tuft_means[..], drawn[i].tuft_means[..tufts])
  }

  // Sacks that count alike each give as many tufts as the one that has the fewest.
  claim if every sack in drawn { sack.relative_weight() == drawn[0].relative_weight() } {
    every taken in result {
      taken.tuft_means.size == drawn[progress(drawn).behind].tuft_means.size
    }
  }

  // For the proof of `verdicts.judge`: that gives the sample's size.
  claim if every sack in drawn { sack.relative_weight() == drawn[0].relative_weight() } {
    result.sum(taken => taken.tuft_means.size)
      == drawn[progress(drawn).behind].tuft_means.size * drawn.size
  }

  heaviest_weight = heaviest(drawn)
  round = progress(drawn).round
  drawn.map(sack => {
    weight = sack.relative_weight()
    Portion { tuft_means: copy sack.tuft_means[..owed(weight, heaviest_weight, round)], weight }
  })
}
