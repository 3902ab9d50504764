// The figures of a lot whose sample is large enough to show any, and whether to sample it further.
part of verdicts

// Half of a range this narrow is the instruments' tolerance, so more sampling would do little.
const narrowest_useful_range: Microns = 0.40

// By the end of this round, the heaviest sack has given all of its tufts.
const last_useful_round = labels.max_tufts

data Survey {
  lot: [Sack],
  finding: Finding,
  estimate: Estimate,  // from the sample alone
  progress: Progress,
  has_skipped: Bool,  // Some sack was sampled ahead of its turn, so an earlier one was skipped.
}

// `sample` and `progress` are those of the sacks that were sampled in their turn.
fn Survey.new(lot: [Sack], sample: [Portion], progress: Progress, weight: Kilograms?) -> Survey {
  spec drawn = in_turn(lot)
  spec fair = estimates.estimate(rounds.sample(drawn), lot.size)
  spec with_picked = estimates.estimate(whole_sample(lot), lot.size)
  proved require not drawn.is_empty() and drawn.size >= sacks_needed(lot)
  proved require identical(sample[..], rounds.sample(drawn)[..])
    and progress == rounds.progress(drawn)
  proved require (weight is not none) == is_weighed(lot)

  // For the proof of `judge`: what the survey holds, in the terms of its claims.
  claim estimates.estimate(rounds.sample(drawn), lot.size) returns _ and fair.range() returns _
  claim estimates.estimate(whole_sample(lot), lot.size) returns _ and with_picked.range() returns _
  claim 4.999 <= fair.mean <= 30.001 and 4.999 <= with_picked.mean <= 30.001
  claim identical(result.lot, lot) and result.progress == progress
  claim result.finding.sacks == drawn.size
    and result.finding.tufts == rounds.sample(drawn).sum(taken => taken.tuft_means.size)
    and result.finding.tufts <= drawn.sum(sack => sack.tuft_means.size)
  claim result.finding.mean == rounding.nearest(fair.mean)
    and result.finding.range.low == min(fair.range().low, with_picked.range().low)
    and result.finding.range.high == max(fair.range().high, with_picked.range().high)
    and estimates.allows_for_drift(result.finding.range, result.finding.mean)
  claim result.has_skipped == has_skipped_sack(lot)
    and result.is_held_up() == (fair.range().grade() is not none)
    and result.has_later_sack_behind() == has_later_sack_behind(lot)

  // Once every sack has given all of its tufts, none was picked, so nothing holds up a grade.
  claim if drawn.size == lot.size and lot[progress.behind].tuft_means.size == 100 {
    result.finding.range.grade() == fair.range().grade()
  }

  estimate = estimates.estimate(sample, lot.size)
  sampled = whole_sample(lot)

  // What was picked by hand can widen the range, but it can't narrow it or move the mean.
  finding = Finding {
    mean: rounding.nearest(estimate.mean),
    range: estimate.range().joined(estimates.estimate(sampled, lot.size).range()),
    between_deviation: estimate.between_variance.map(variance => deviation(variance)),
    within_deviation: deviation(estimate.within_variance),
    sacks: sample.size,
    tufts: sample.sum(taken => taken.tuft_means.size),
    weight,
  }

  proof unweighed_sacks_count_alike(lot)
  proof whole_sample_adds_what_was_picked(lot)
  prove identical(estimate, fair)
  prove fair.range() == estimate.range()
  Survey { lot, finding, estimate, progress, has_skipped: sampled.size > sample.size }
}

// Every tuft of every sack that has two, whether or not it was taken in its turn.
fn whole_sample(lot: [Sack]) -> List<Portion> {
  spec sampled = lot.filter(sack => sack.tuft_means.size >= 2)
  claim result.size == sampled.size
  claim every i, taken in result {
    identical(taken.tuft_means, sampled[i].tuft_means)
      and taken.weight == sampled[i].relative_weight()
  }

  lot
    .filter(sack => sack.is_sampled())
    .map(sack => Portion { tuft_means: sack.tuft_means, weight: sack.relative_weight() })
}

fn deviation(variance: F64) -> Microns { rounding.nearest(variance.sqrt()) }

// What to sample next, or none if the lot has been sampled enough.
fn Survey.advice(self) -> Verdict? {
  if @finding.range.grade() is not none { return none }
  if @is_wide() or @is_held_up() { return @advice_to_narrow() }
  if @has_later_sack_behind() { return @advice_to_catch_up() }
  none
}

fn Survey.is_wide(self) -> Bool {
  @finding.range.high - @finding.range.low > narrowest_useful_range
}

// The sample alone fits a grade, so only what was picked by hand stands in the way. Giving up would
// let that decide the outcome.
fn Survey.is_held_up(self) -> Bool { @estimate.range().grade() is not none }

// A later sack with too few tufts keeps the first 30's extra ones from counting. Giving up would
// let whoever opened it decide the outcome.
//
// Without weights, `behind` is the place of the first sack that has the fewest tufts. So it's past
// the first 30 just when each of those has more tufts than some later sack.
fn Survey.has_later_sack_behind(self) -> Bool {
  @finding.weight is none and @progress.behind >= min_sacks
}

// A skipped sack comes first. Otherwise this goes for whichever of sacks and tufts leaves more
// doubt, until the rounds run out.
fn Survey.advice_to_narrow(self) -> Verdict? {
  is_exhausted = @progress.round >= last_useful_round
  prefers_sack = @has_skipped or is_exhausted or @estimate.sack_margin >= @estimate.tuft_margin
  if prefers_sack and @finding.sacks < @lot.size { return @ask_for_sack() }
  if is_exhausted and not @is_held_up() { none } else { @ask_for_tuft() }
}

// The range is narrow already, so the only sack that's worth starting is one that was skipped.
fn Survey.advice_to_catch_up(self) -> Verdict {
  if @has_skipped { @ask_for_sack() } else { @ask_for_tuft() }
}

// The sacks that count are the first ones drawn, so their number is the place of the next.
fn Survey.ask_for_sack(self) -> Verdict { start_on(@lot[@finding.sacks], @finding) }

fn Survey.ask_for_tuft(self) -> Verdict { :sample(@lot[@progress.behind].number, :tuft, @finding) }
