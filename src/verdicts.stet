// Decides whether a lot has been sampled enough to grade, and if not, which sack comes next.
part verdicts/survey

import ./estimates { Estimate, Portion }
import ./fibers { Microns }
import ./grades { Grade, Range }
import ./labels { SackNumber, TuftNumber }
import ./rounding
import ./rounds { Progress, Round }
import ./sacks { Kilograms, Sack }

// A few sacks that agree say little about a lot that mixes fine ones with coarse. A lot with fewer
// sacks than this needs all of them sampled. So does any weighed lot, since one unopened sack could
// outweigh the rest.
const min_sacks = 30

// Nor do a few tufts that agree say much about a lot with coarse pockets, however few its sacks.
const min_tufts = 30

// What the sample says about a lot. The deviations are between sacks, and between a sack's tufts.
pub data Finding {
  mean: Microns,
  range: Range,
  between_deviation: Microns?,
  within_deviation: Microns,
  sacks: Size,
  tufts: Size,
  weight: Kilograms? = none,  // of the whole lot, if it was weighed
}

pub data FinalGrade { grade: Grade, finding: Finding }

// What the next sack needs.
pub type Need =
  | start  // It doesn't have its first two tufts yet.
  | tuft   // One more tuft.
  | down   // It seems to be full of hair, so it may never give a tuft with enough down.

pub type Verdict =
  | final(FinalGrade)
  | finish(sack: SackNumber, tuft: TuftNumber)  // This tuft needs more down before anything else.
  | sample(sack: SackNumber, need: Need, so_far: Finding?)
  // There's no more to sample, but some fibers are unchecked.
  | check(instruments: List<Text>, so_far: Finding)
  | undecided(Finding)  // The range crosses a boundary, and more sampling won't help much.

// What the verdict shows of the lot, if it has been sampled enough to show anything.
pub spec fn Verdict.finding(self) -> Finding? {
  match self {
    :final(given) => given.finding
    :finish(_, _) => none
    :sample(_, _, so_far) => so_far
    :check(_, found) | :undecided(found) => found
  }
}

// The sacks that were drawn before the first one that lacks its two tufts.
spec fn in_turn(lot: [Sack]) -> [Sack] {
  lot[..lot.find_where(sack => sack.tuft_means.size < 2) else lot.size]
}

spec fn is_weighed(lot: [Sack]) -> Bool {
  any sack in lot { sack.weight is not none }
}

spec fn is_finished(lot: [Sack]) -> Bool {
  every sack in lot { sack.unfinished is none }
}

// The lot has no weights, and a later sack that counts has fewer tufts than each of the first 30.
spec fn has_straggler(lot: [Sack]) -> Bool {
  not is_weighed(lot) and any i in 30..in_turn(lot).size {
    every j in 0..30 { lot[i].tuft_means.size < lot[j].tuft_means.size }
  }
}

// How many of the first sacks drawn have to count.
spec fn sacks_needed(lot: [Sack]) -> Int {
  if is_weighed(lot) { lot.size } else { min(30, lot.size) }
}

// `lot` has all of the lot's sacks, in the order that they were drawn. `unchecked_by` names the
// instruments that have measured some of it since their latest check.
pub fn judge(lot: [Sack], unchecked_by: [Text]) -> Verdict {
  require not lot.is_empty()

  // **Final grades.** Whatever the lot's fineness is within its range, it has the grade it's given.
  claim if result is :final(given) {
    every width: Microns {
      if given.finding.range.low <= width <= given.finding.range.high {
        grades.covers(given.grade, width)
      }
    }
  }

  claim if result is :final(given) { given.finding.range.grade() == given.grade }

  // **Ranges.** No range promises more than the instruments can tell.
  claim if result.finding() is some(found) { estimates.allows_for_drift(found.range, found.mean) }

  // **Unfinished tufts** come before all else, starting with the first sack drawn that has one.
  claim (result is :finish(_, _)) == not is_finished(lot)
  claim if result is :finish(number, tuft) {
    any i, sack in lot {
      sack.number == number and sack.unfinished == tuft and is_finished(lot[..i])
    }
  }

  // **Several sacks.** It rests on the first 30 sacks drawn or more, or all of a smaller lot, with
  // two tufts from each and 30 in all.
  claim if result is :final(given) {
    min(30, lot.size) <= given.finding.sacks <= lot.size
      and lot[..given.finding.sacks].all(sack => sack.tuft_means.size >= 2)
      and lot[..given.finding.sacks].sum(sack => sack.tuft_means.size) >= given.finding.tufts >= 30
  }

  // A weighed lot's grade rests on every sack, however many there are.
  claim if result is :final(given) and is_weighed(lot) { given.finding.sacks == lot.size }

  // Until those sacks count, it only asks for one of them.
  claim if is_finished(lot) and in_turn(lot).size < sacks_needed(lot) {
    result is :sample(_, :start | :down, none)
  }

  // It always shows a range once each of those sacks has given its share of the 30 tufts.
  claim (result.finding() is not none)
    == (is_finished(lot)
      and in_turn(lot).size >= sacks_needed(lot)
      and rounds.sample(in_turn(lot)).sum(taken => taken.tuft_means.size) >= 30)
  claim if is_finished(lot) and not is_weighed(lot) and in_turn(lot).size >= min(30, lot.size) {
    (result.finding() is not none)
      == every sack in in_turn(lot) { sack.tuft_means.size * in_turn(lot).size >= 30 }
  }

  // **Picked sacks.** The mean is that of the completed rounds, from the sacks that were opened in
  // their turn. So is the range, widened just enough to hold that of all that was sampled.
  claim if result.finding() is some(found) {
    fair = estimates.estimate(rounds.sample(in_turn(lot)), lot.size)
    with_picked = estimates.estimate(whole_sample(lot), lot.size)
    found.sacks == in_turn(lot).size
      and found.mean == rounding.nearest(fair.mean)
      and found.range.low == min(fair.range().low, with_picked.range().low)
      and found.range.high == max(fair.range().high, with_picked.range().high)
  }

  // Sacks are started in the order of the draw. Once one has been skipped, it's asked for before
  // more is taken from the others, provided that they've given 30 tufts.
  claim if result is :sample(number, :start | :down, _) { number == lot[in_turn(lot).size].number }
  claim if result is :sample(_, :tuft, some(_)) {
    every sack in lot[in_turn(lot).size..] { sack.tuft_means.size < 2 }
  }

  // Another tuft is asked of the first sack that's short of the next round. Without weights, that's
  // one that has given the fewest.
  claim if result is :sample(number, :tuft, _) {
    number == lot[rounds.progress(in_turn(lot)).behind].number
  }

  claim if result is :sample(number, :tuft, _) and not is_weighed(lot) {
    any asked in in_turn(lot) {
      asked.number == number
        and every sack in in_turn(lot) { asked.tuft_means.size <= sack.tuft_means.size }
    }
  }

  // Nothing is concluded while an instrument still owes a check.
  claim if result is :final(_) | :undecided(_) { unchecked_by.is_empty() }
  claim if result is :check(owing, _) { not owing.is_empty() and owing == unchecked_by }

  // A verdict never shows a range that fits a grade, and yet withholds that grade for sampling.
  claim if result is :sample(_, _, some(found)) | :undecided(found) { found.range.grade() is none }

  // **Stragglers.** While a later sack is behind, a lot that fits no grade is always sampled
  // further.
  claim if has_straggler(lot) and result.finding() is some(found) and found.range.grade() is none {
    result is :sample(_, _, _)
  }

  // It gives up on a lot only once the range is within 0.40 µm or round 100 is complete, which
  // without weights takes 100 tufts from every sack. It never gives up on one that the draw alone
  // would grade. Short of that, it asks for no more after round 100, and no more of a narrow range
  // unless there's a straggler.
  claim if result is :undecided(found) {
    found.range.high.units - found.range.low.units <= 40
      or (in_turn(lot).size == lot.size and rounds.progress(in_turn(lot)).round >= 100)
  }

  claim if result is :undecided(found) and not is_weighed(lot) {
    found.range.high.units - found.range.low.units <= 40
      or every sack in lot { sack.tuft_means.size >= 100 }
  }

  claim if result is :undecided(_) {
    estimates.estimate(rounds.sample(in_turn(lot)), lot.size).range().grade() is none
  }

  claim if result is :sample(_, _, some(found)) and not has_straggler(lot) {
    found.range.high.units - found.range.low.units > 40
      or estimates.estimate(rounds.sample(in_turn(lot)), lot.size).range().grade() is not none
  }

  // For a straggler's sake, it starts no sack but one that was skipped.
  claim if result is :sample(_, :start | :down, some(found)) {
    found.range.high.units - found.range.low.units > 40
      or estimates.estimate(rounds.sample(in_turn(lot)), lot.size).range().grade() is not none
      or any sack in lot[in_turn(lot).size..] { sack.tuft_means.size >= 2 }
  }

  claim if result is :sample(_, :tuft, some(_)) and rounds.progress(in_turn(lot)).round >= 100 {
    estimates.estimate(rounds.sample(in_turn(lot)), lot.size).range().grade() is not none
  }

  // **Advice.** It names a sack of this lot that needs what's asked for, and can give it.
  claim if result is :sample(number, need, _) {
    any sack in lot { sack.number == number and has_need(sack, need) }
  }

  for sack in lot {
    if sack.unfinished is some(tuft) { return :finish(sack.number, tuft) }
  }

  // Only the sacks that were sampled in their turn are a random choice from the lot.
  drawn = lot[..lot.find_where(sack => not sack.is_sampled()) else lot.size]
  weight = weight_of(lot)
  needed = if weight is none { min(min_sacks, lot.size) } else { lot.size }
  if drawn.size < needed { return start_on(lot[drawn.size], none) }

  progress = rounds.progress(drawn)
  sample = rounds.sample(drawn)
  if tufts_in(sample) < min_tufts { return :sample(drawn[progress.behind].number, :tuft, none) }

  survey = Survey(lot, sample, progress, weight)
  if survey.advice() is some(advice) { return advice }

  finding = survey.finding
  if not unchecked_by.is_empty() { return :check(copy unchecked_by, finding) }
  :final(FinalGrade { grade: finding.range.grade() else return :undecided(finding), finding })
}

fn tufts_in(sample: [Portion]) -> Int { sample.sum(taken => taken.tuft_means.size) }

// **Choosing sacks.** Take a lot whose first sacks have each given just what they owe by some
// round. Then take the same lot after someone has opened others out of their turn, or gone back to
// some of those first sacks without completing the next round. If that leaves it with a final
// grade, it's the one that the draw alone gives.
pub proof fn picking_decides_nothing(
  fair: [Sack],
  picked: [Sack],
  round: Round,
  unchecked_by: [Text],
) {
  require fair.size == picked.size and in_turn(fair).size == in_turn(picked).size
  require every i, sack in fair { sack.weight == picked[i].weight }
  require is_finished(fair) or not is_finished(picked)
  require every sack in fair[in_turn(fair).size..] { sack.tuft_means.size < 2 }
  require every i, sack in in_turn(fair) {
    tufts = rounds.owed(sack.relative_weight(), rounds.heaviest(in_turn(fair)), round)
    picked[i].tuft_means.size >= tufts
      and identical(sack.tuft_means[..], picked[i].tuft_means[..tufts])
  }

  require not in_turn(picked).is_empty() and rounds.progress(in_turn(picked)).round == round

  claim if judge(fair, unchecked_by) returns by_draw
      and judge(picked, unchecked_by) returns verdict {
    if verdict is :final(given) {
      by_draw is :final(deserved)
        and deserved.grade == given.grade
        and deserved.finding.mean == given.finding.mean
    }
  }

  // Nor can they get a lot given up on, unless the draw alone would have it so.
  claim if judge(fair, unchecked_by) returns by_draw
      and judge(picked, unchecked_by) returns verdict {
    if verdict is :undecided(_) { by_draw is :undecided(_) }
  }

  // With nothing picked, the sampled sacks are just those in turn, so nothing widens the range.
  spec turn = in_turn(fair).size
  prove identical(fair.filter(sack => sack.is_sampled()), in_turn(fair))

  // Both lots have completed the same round.
  spec drawn = in_turn(fair)
  prove every i in 0..turn {
    drawn[i].relative_weight() == in_turn(picked)[i].relative_weight()
  }

  prove rounds.progress(drawn).round >= round
  prove rounds.progress(drawn).round <= round

  // So they have the same sample, and it's all that the fair one has.
  prove every i in 0..turn {
    identical(rounds.sample(drawn)[i].tuft_means, fair[i].tuft_means)
  }

  prove every i in 0..turn { identical(rounds.sample(drawn)[i], whole_sample(fair)[i]) }
  prove identical(rounds.sample(in_turn(fair)), rounds.sample(in_turn(picked)))
  prove identical(rounds.sample(in_turn(fair)), whole_sample(fair))

  // They need the same sacks too.
  prove every i in 0..fair.size { fair[i].weight == picked[i].weight }
  prove sacks_needed(fair) == sacks_needed(picked)

  // Sacks that count alike have given alike in the fair lot, so none is behind.
  prove if not is_weighed(fair) {
    every sack in drawn { sack.relative_weight() == 1 }
  }

  prove not has_straggler(fair)

  // If the picked lot has figures, so has the fair one.
  prove if judge(fair, unchecked_by) returns by_draw
      and judge(picked, unchecked_by) returns verdict
      and verdict.finding() is not none {
    is_finished(fair) and by_draw.finding() is not none
  }
}

spec fn has_need(sack: Sack, need: Need) -> Bool {
  match need {
    :start => sack.tuft_means.size < 2
    :tuft => 2 <= sack.tuft_means.size < 100
    :down => sack.tuft_means.size < 2 and sack.tally.coarse > sack.tally.down
  }
}

fn start_on(sack: Sack, so_far: Finding?) -> Verdict {
  :sample(sack.number, if sack.is_mostly_hair() { :down } else { :start }, so_far)
}

fn weight_of(lot: [Sack]) -> Kilograms? {
  claim (result is not none) == is_weighed(lot)

  weights: List<Kilograms> = lot.filter_map(sack => sack.weight)
  if weights.is_empty() { none } else { weights.sum() }
}
