// Decides whether a lot has been sampled enough to grade, and if not, which sack comes next.
part verdicts/lemmas, verdicts/picking, verdicts/survey, verdicts/terms

import ./estimates { Estimate, Portion }
import ./fibers { Microns }
import ./grades { Grade, Range }
import ./labels { SackNumber, TuftNumber }
import ./rounding
import ./rounds { Progress, Round }
import ./sacks { Kilograms, Sack }

// A few sacks that agree say little about a lot that mixes fine ones with coarse. A lot with fewer
// sacks than this needs all of them sampled. So does any weighed lot, since one unopened sack could
// outweigh the rest.
const min_sacks = 30

// Nor do a few tufts that agree say much about a lot with coarse pockets, however few its sacks.
const min_tufts = 30

// What the sample says about a lot. The deviations are between sacks, and between a sack's tufts.
pub data Finding {
  mean: Microns,
  range: Range,
  between_deviation: Microns?,
  within_deviation: Microns,
  sacks: Size,
  tufts: Size,
  weight: Kilograms? = none,  // of the whole lot, if it was weighed
}

pub data FinalGrade { grade: Grade, finding: Finding }

// What the next sack needs.
pub type Need =
  | start  // It doesn't have its first two tufts yet.
  | tuft   // One more tuft.
  | down   // It seems to be full of hair, so it may never give a tuft with enough down.

pub type Verdict =
  | final(FinalGrade)
  | finish(sack: SackNumber, tuft: TuftNumber)  // This tuft needs more down before anything else.
  | sample(sack: SackNumber, need: Need, so_far: Finding?)
  // There's no more to sample, but some fibers are unchecked.
  | check(instruments: List<Text>, so_far: Finding)
  | undecided(Finding)  // The range crosses a boundary, and more sampling won't help much.

// `lot` has all of the lot's sacks, in the order that they were drawn. `unchecked_by` names the
// instruments that have measured some of it since their latest check.
pub fn judge(lot: [Sack], unchecked_by: [Text]) -> Verdict {
  require not lot.is_empty()

  // The fair estimate is from the completed rounds of the sacks in turn, and no picked tuft.
  spec fair = estimates.estimate(rounds.sample(in_turn(lot)), lot.size)
  spec has_fair_grade = fair.range().grade() is not none
  spec with_picked = estimates.estimate(whole_sample(lot), lot.size)
  spec fair_progress = rounds.progress(in_turn(lot))

  // **Unfinished tufts** come before all else, starting with the first sack drawn that has one.
  claim (result is :finish(_, _)) == not is_finished(lot)
  claim if result is :finish(number, tuft) {
    any i, sack in lot {
      sack.number == number and sack.unfinished == tuft and is_finished(lot[..i])
    }
  }

  // **Too small a sample.** Until the sacks that are needed count, it only asks for one of them. It
  // shows figures just when they do, and each has given its share of the 30 tufts.
  claim if is_finished(lot) and in_turn(lot).size < sacks_needed(lot) {
    result is :sample(_, :start | :down, none)
  }

  claim (result.finding() is not none)
    == (is_finished(lot)
      and in_turn(lot).size >= sacks_needed(lot)
      and rounds.sample(in_turn(lot)).sum(taken => taken.tuft_means.size) >= 30)
  claim if is_finished(lot) and not is_weighed(lot) and in_turn(lot).size >= min(30, lot.size) {
    (result.finding() is not none)
      == every sack in in_turn(lot) { sack.tuft_means.size * in_turn(lot).size >= 30 }
  }

  // **The figures** are the fair estimate's, with its range widened just enough to hold that of all
  // that was sampled. No range promises more than the instruments can tell.
  claim if result.finding() is some(found) {
    found.sacks == in_turn(lot).size
      and found.mean == rounding.nearest(fair.mean)
      and found.range.low == min(fair.range().low, with_picked.range().low)
      and found.range.high == max(fair.range().high, with_picked.range().high)
  }

  claim if result.finding() is some(found) { estimates.allows_for_drift(found.range, found.mean) }

  // **Checks.** Nothing is concluded while an instrument still owes one.
  claim if result is :final(_) | :undecided(_) { unchecked_by.is_empty() }
  claim if result is :check(owing, _) { not owing.is_empty() and owing == unchecked_by }

  // **A final grade** is that of every width in its range, and a range that fits one is never held
  // back for more sampling.
  claim if result is :final(given) {
    every width: Microns {
      if given.finding.range.low <= width <= given.finding.range.high {
        grades.covers(given.grade, width)
      }
    }
  }

  claim if result is :sample(_, _, some(found)) | :undecided(found) { found.range.grade() is none }

  // **Several sacks.** A final grade rests on the first 30 sacks drawn or more, or on all of a
  // smaller or a weighed lot, with two tufts from each and 30 in all.
  claim if result is :final(given) {
    min(30, lot.size) <= given.finding.sacks <= lot.size
      and lot[..given.finding.sacks].all(sack => sack.tuft_means.size >= 2)
      and lot[..given.finding.sacks].sum(sack => sack.tuft_means.size) >= given.finding.tufts >= 30
  }

  claim if result is :final(given) and is_weighed(lot) { given.finding.sacks == lot.size }

  // **Giving up** takes a narrow range or the end of round 100, which without weights is 100 tufts
  // from every sack. It's ruled out if the fair estimate has a grade, or a later sack is behind.
  claim if result is :undecided(found) {
    is_narrow(found.range) or (in_turn(lot).size == lot.size and fair_progress.round >= 100)
  }

  claim if result is :undecided(found) and not is_weighed(lot) {
    is_narrow(found.range) or every sack in lot { sack.tuft_means.size >= 100 }
  }

  claim if result is :undecided(_) { not has_fair_grade }
  claim if has_later_sack_behind(lot)
      and result.finding() is some(found)
      and found.range.grade() is none {
    result is :sample(_, _, _)
  }

  // **No needless sampling.** Unless the fair estimate has a grade, it asks for no tuft after round
  // 100. Nor does it ask more of a narrow range, but for a later sack that's behind, and then it
  // starts no sack but one that was skipped.
  claim if result is :sample(_, :tuft, some(_)) and fair_progress.round >= 100 { has_fair_grade }
  claim if result is :sample(_, _, some(found)) and is_narrow(found.range) {
    has_fair_grade or has_later_sack_behind(lot)
  }

  claim if result is :sample(_, :start | :down, some(found)) and is_narrow(found.range) {
    has_fair_grade or has_skipped_sack(lot)
  }

  // **The sack that's named** is one of this lot that needs what's asked for, and can give it.
  claim if result is :sample(number, need, _) {
    any sack in lot { sack.number == number and has_need(sack, need) }
  }

  // Sacks are started in the order of the draw. Once one has been skipped, it's asked for before
  // more is taken from the others, provided that they've given 30 tufts.
  claim if result is :sample(number, :start | :down, _) { number == lot[in_turn(lot).size].number }
  claim if result is :sample(_, :tuft, some(_)) { not has_skipped_sack(lot) }

  // Another tuft is asked of the first sack that's short of the next round. Without weights, that's
  // one that has given the fewest.
  claim if result is :sample(number, :tuft, _) { number == lot[fair_progress.behind].number }

  claim if result is :sample(number, :tuft, _) and not is_weighed(lot) {
    any asked in in_turn(lot) {
      asked.number == number
        and every sack in in_turn(lot) { asked.tuft_means.size <= sack.tuft_means.size }
    }
  }

  // For the proof of `picking_decides_nothing`: figures are shown only if they could be worked out.
  claim if result.finding() is not none {
    estimates.estimate(rounds.sample(in_turn(lot)), lot.size) returns _ and fair.range() returns _
  }

  for sack in lot {
    if sack.unfinished is some(tuft) { return :finish(sack.number, tuft) }
  }

  drawn = sacks_in_turn(lot)
  weight = weight_of(lot)
  needed = if weight is none { min(min_sacks, lot.size) } else { lot.size }
  if drawn.size < needed { return start_on(lot[drawn.size], none) }

  proof unweighed_sacks_count_alike(lot)
  proof samples_can_be_estimated(lot)
  progress = rounds.progress(drawn)
  sample = rounds.sample(drawn)
  tufts = sample.sum(taken => taken.tuft_means.size)
  if tufts < min_tufts { return :sample(drawn[progress.behind].number, :tuft, none) }

  survey = Survey(lot, sample, progress, weight)
  if survey.advice() is some(advice) { return advice }

  finding = survey.finding
  if not unchecked_by.is_empty() { return :check(copy unchecked_by, finding) }
  :final(FinalGrade { grade: finding.range.grade() else return :undecided(finding), finding })
}

// Only the sacks that were sampled in their turn are a random choice from the lot.
fn sacks_in_turn(lot: [Sack]) -> [Sack] {
  claim identical(result, in_turn(lot))  // for the proof of `judge`

  lot[..lot.find_where(sack => not sack.is_sampled()) else lot.size]
}

fn start_on(sack: Sack, so_far: Finding?) -> Verdict {
  :sample(sack.number, if sack.is_mostly_hair() { :down } else { :start }, so_far)
}

fn weight_of(lot: [Sack]) -> Kilograms? {
  // For the proof of `judge`.
  claim (result is not none) == is_weighed(lot)

  weights: List<Kilograms> = lot.filter_map(sack => sack.weight)
  if weights.is_empty() { none } else { weights.sum() }
}
