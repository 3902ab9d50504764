// Decides whether a lot has been sampled enough to grade, and if not, which sack comes next.
import ./estimates { Portion }
import ./fibers { Microns }
import ./grades { Grade, Range }
import ./labels { SackNumber }
import ./rounding
import ./sacks { Sack }

// A few sacks that agree say little about a lot that mixes fine ones with coarse. A lot with fewer
// sacks than this needs all of them sampled, and just as many tufts.
const min_sacks = 30
const min_tufts = 6

// Half of a range this narrow is the instruments' tolerance, so more sampling would do little.
const narrowest_useful_range: Microns = 0.40

// What the sample says about a lot. The deviations are between sacks, and between a sack's tufts.
pub data Finding {
  mean: Microns,
  range: Range,
  between_deviation: Microns?,
  within_deviation: Microns,
  sacks: Size,
  tufts: Size,
}

pub data FinalGrade { grade: Grade, finding: Finding }

// What the next sack needs.
pub type Need =
  | start  // It doesn't have its first two tufts yet.
  | tuft   // One more tuft.
  | down   // It seems to be full of hair, so it may never give a tuft with enough down.

pub type Verdict =
  | final(FinalGrade)
  | sample(sack: SackNumber, need: Need, so_far: Finding?)
  // There's no more to sample, but some fibers are unchecked.
  | check(instruments: List<Text>, so_far: Finding)
  | undecided(Finding)  // The range crosses a boundary, and more sampling won't help much.

// What the verdict shows of the lot, if it has been sampled enough to show anything.
spec fn Verdict.finding(self) -> Finding? {
  match self {
    :final(given) => given.finding
    :sample(_, _, so_far) => so_far
    :check(_, found) | :undecided(found) => found
  }
}

// The sacks that were drawn before the first one that lacks its two tufts.
spec fn in_turn(lot: [Sack]) -> [Sack] {
  lot[..lot.find_where(sack => sack.tuft_means.size < 2) else lot.size]
}

// `lot` has all of the lot's sacks, in the order that they were drawn. `unchecked_by` names the
// instruments that have measured some of it since their latest check.
pub fn judge(lot: [Sack], unchecked_by: [Text]) -> Verdict {
  require not lot.is_empty()

  // **Final grades.** Whatever the lot's fineness is within its range, it has the grade it's given.
  claim if result is :final(given) {
    every width: Microns {
      if given.finding.range.low <= width <= given.finding.range.high {
        grades.covers(given.grade, width)
      }
    }
  }

  // **Ranges.** No range promises more than the instruments can tell.
  claim if result.finding() is some(found) { estimates.allows_for_drift(found.range, found.mean) }

  // **Several sacks.** It rests on the first 30 sacks drawn or more, or all of a smaller lot, with
  // two tufts from each and six in all.
  claim if result is :final(given) {
    min(30, lot.size) <= given.finding.sacks <= lot.size
      and lot[..given.finding.sacks].all(sack => sack.tuft_means.size >= 2)
      and lot[..given.finding.sacks].sum(sack => sack.tuft_means.size) >= 6
  }

  // Until those sacks count, it only asks for one of them.
  claim if in_turn(lot).size < min(30, lot.size) { result is :sample(_, :start | :down, none) }

  // It always shows a range once each of those sacks has given its share of the six.
  claim (result.finding() is not none)
    == (in_turn(lot).size >= min(30, lot.size)
      and every sack in in_turn(lot) { sack.tuft_means.size * in_turn(lot).size >= 6 })

  // **Picked sacks.** The mean is that of an even sample of the sacks that were opened in their
  // turn. So is the range, widened just enough to hold that of all that was sampled.
  claim if result.finding() is some(found) {
    fair = estimates.estimate(even_sample(in_turn(lot)), lot.size)
    with_picked = estimates.estimate(whole_sample(lot), lot.size)
    found.sacks == in_turn(lot).size
      and found.mean == rounding.nearest(fair.mean)
      and found.range.low == min(fair.range().low, with_picked.range().low)
      and found.range.high == max(fair.range().high, with_picked.range().high)
  }

  // Sacks are started in the order of the draw. Once one has been skipped, it's asked for before
  // more is taken from the others, provided that they've given six tufts.
  claim if result is :sample(number, :start | :down, _) { number == lot[in_turn(lot).size].number }
  claim if result is :sample(_, :tuft, some(_)) {
    every sack in lot[in_turn(lot).size..] { sack.tuft_means.size < 2 }
  }

  // Another tuft is asked of a sack that has given the fewest.
  claim if result is :sample(number, :tuft, _) {
    any asked in in_turn(lot) {
      asked.number == number
        and every sack in in_turn(lot) { asked.tuft_means.size <= sack.tuft_means.size }
    }
  }

  // Nothing is concluded while an instrument still owes a check.
  claim if result is :final(_) | :undecided(_) { unchecked_by.is_empty() }
  claim if result is :check(owing, _) { not owing.is_empty() and owing == unchecked_by }

  // A verdict never shows a range that fits a grade, and yet withholds that grade for sampling.
  claim if result is :sample(_, _, some(found)) | :undecided(found) { found.range.grade() is none }

  // It gives up on a lot only once the range is within 0.40 µm or every sack is exhausted, and
  // never on one that the draw alone would grade. Short of that, it asks for no more of a narrow
  // range.
  claim if result is :undecided(found) {
    found.range.high.units - found.range.low.units <= 40
      or every sack in lot { sack.tuft_means.size >= 100 }
  }

  claim if result is :undecided(_) {
    estimates.estimate(even_sample(in_turn(lot)), lot.size).range().grade() is none
  }

  claim if result is :sample(_, _, some(found)) {
    found.range.high.units - found.range.low.units > 40
      or estimates.estimate(even_sample(in_turn(lot)), lot.size).range().grade() is not none
  }

  // **Advice.** It names a sack of this lot that needs what's asked for, and can give it.
  claim if result is :sample(number, need, _) {
    any sack in lot { sack.number == number and has_need(sack, need) }
  }

  // Only the sacks that were sampled in their turn are a random choice from the lot.
  drawn = lot[..lot.find_where(sack => not sack.is_sampled()) else lot.size]
  if drawn.size < min(min_sacks, lot.size) { return start_on(lot[drawn.size], none) }

  behind = with_fewest_tufts(drawn)
  tufts = behind.tufts() * drawn.size
  if tufts < min_tufts { return :sample(behind.number, :tuft, none) }

  // What was picked by hand can widen the range, but it can't narrow it or move the mean.
  estimate = estimates.estimate(even_sample(drawn), lot.size)
  sampled = whole_sample(lot)
  finding = Finding {
    mean: rounding.nearest(estimate.mean),
    range: estimate.range().joined(estimates.estimate(sampled, lot.size).range()),
    between_deviation: estimate.between_variance.map(variance => deviation(variance)),
    within_deviation: deviation(estimate.within_variance),
    sacks: drawn.size,
    tufts,
  }

  // The sacks have at least the tufts that were counted, and any other sampled sack was picked.
  prove every sack in drawn { sack.tuft_means.size >= behind.tuft_means.size }
  prove drawn.sum(sack => sack.tuft_means.size) >= behind.tuft_means.size * drawn.size
  prove sampled.size == drawn.size + lot[drawn.size..].count(sack => sack.tuft_means.size >= 2)

  // These are the estimates that the claims speak of.
  prove identical(drawn, in_turn(lot))
  prove identical(even_sample(drawn), even_sample(in_turn(lot)))
  prove identical(estimate, estimates.estimate(even_sample(in_turn(lot)), lot.size))
  spec fair_range = estimates.estimate(even_sample(in_turn(lot)), lot.size).range()
  spec whole_range = estimates.estimate(whole_sample(lot), lot.size).range()
  prove fair_range == estimate.range()
  prove finding.range.low == min(fair_range.low, whole_range.low)
  prove finding.range.high == max(fair_range.high, whole_range.high)
  prove fair_range.grade() == estimate.range().grade()

  grade = finding.range.grade()
  is_wide = finding.range.high - finding.range.low > narrowest_useful_range

  // If only what was picked stands in the way of a grade, giving up would let it decide the
  // outcome.
  if grade is none and (is_wide or estimate.range().grade() is not none) {
    is_exhausted = behind.tufts() >= labels.max_tufts
    has_skipped = sampled.size > drawn.size
    prefers_new = has_skipped or estimate.sack_margin >= estimate.tuft_margin or is_exhausted
    if prefers_new and lot.get(drawn.size) is some(next) { return start_on(next, finding) }
    if not is_exhausted { return :sample(behind.number, :tuft, finding) }

    // Every sack has given all of its tufts, so none of them was picked.
    prove identical(even_sample(drawn), sampled)
  }

  if not unchecked_by.is_empty() { return :check(copy unchecked_by, finding) }
  :final(FinalGrade { grade: grade else return :undecided(finding), finding })
}

// **Choosing sacks.** Take a lot whose first sacks have each given this many tufts. Then take the
// same lot after someone has opened others out of their turn, or gone back to some of those first
// sacks but not all. If that leaves it with a final grade, it's the one that the draw alone gives.
pub proof fn picking_decides_nothing(
  fair: [Sack],
  picked: [Sack],
  tufts: Size,
  unchecked_by: [Text],
) {
  require fair.size == picked.size and in_turn(fair).size == in_turn(picked).size
  require every sack in fair[in_turn(fair).size..] { sack.tuft_means.size < 2 }
  require every i, sack in in_turn(fair) {
    picked[i].tuft_means.size >= tufts
      and identical(sack.tuft_means[..], picked[i].tuft_means[..tufts])
  }

  require any sack in in_turn(picked) { sack.tuft_means.size == tufts }

  claim if judge(fair, unchecked_by) returns by_draw
      and judge(picked, unchecked_by) returns verdict {
    if verdict is :final(given) {
      by_draw is :final(deserved)
        and deserved.grade == given.grade
        and deserved.finding.mean == given.finding.mean
    }
  }

  // Nor can they get a lot given up on, unless the draw alone would have it so.
  claim if judge(fair, unchecked_by) returns by_draw
      and judge(picked, unchecked_by) returns verdict {
    if verdict is :undecided(_) { by_draw is :undecided(_) }
  }

  // With nothing picked, the sampled sacks are just those in turn, so nothing widens the range.
  spec turn = in_turn(fair).size
  prove identical(fair[..turn].filter(sack => sack.is_sampled()), fair[..turn])
  prove fair[turn..].filter(sack => sack.is_sampled()).size == 0
  prove identical(fair.filter(sack => sack.is_sampled()), in_turn(fair))

  // Both lots have the same even sample, and it's all that the fair one has.
  prove every sack in in_turn(fair) { sack.tuft_means.size == tufts }
  prove with_fewest_tufts(in_turn(fair)).tufts() == tufts
  prove with_fewest_tufts(in_turn(picked)).tufts() == tufts
  prove every i in 0..turn {
    identical(even_sample(in_turn(fair))[i].tuft_means, fair[i].tuft_means)
  }

  prove every i in 0..turn {
    identical(even_sample(in_turn(picked))[i].tuft_means, fair[i].tuft_means)
  }

  prove every i in 0..turn {
    identical(whole_sample(fair)[i].tuft_means, fair[i].tuft_means)
  }

  prove identical(even_sample(in_turn(fair)), even_sample(in_turn(picked)))
  prove identical(even_sample(in_turn(fair)), whole_sample(fair))
}

spec fn has_need(sack: Sack, need: Need) -> Bool {
  match need {
    :start => sack.tuft_means.size < 2
    :tuft => 2 <= sack.tuft_means.size < 100
    :down => sack.tuft_means.size < 2 and sack.tally.coarse > sack.tally.down
  }
}

fn start_on(sack: Sack, so_far: Finding?) -> Verdict {
  :sample(sack.number, if sack.is_mostly_hair() { :down } else { :start }, so_far)
}

// In a tie, this is the one that was drawn first.
fn with_fewest_tufts(drawn: [Sack]) -> read Sack {
  require not drawn.is_empty()
  claim every sack in drawn { result.tuft_means.size <= sack.tuft_means.size }
  claim any sack in drawn { identical(sack, result) }

  drawn.min_by(sack => sack.tufts()) else never
}

// The same number of tufts from each sack, starting with its first. If they all counted, going back
// to just the sacks that look fine would undo their luck and keep that of the rest.
fn even_sample(drawn: [Sack]) -> List<Portion> {
  require not drawn.is_empty()
  claim result.size == drawn.size
  claim every i, taken in result {
    identical(taken.tuft_means[..], drawn[i].tuft_means[..with_fewest_tufts(drawn).tufts()])
      and taken.weight == 1
  }

  each_gives = with_fewest_tufts(drawn).tufts()
  drawn.map(sack => Portion { tuft_means: copy sack.tuft_means[..each_gives], weight: 1 })
}

// Every tuft of every sack that has two, whether or not it was taken in its turn.
fn whole_sample(lot: [Sack]) -> List<Portion> {
  spec sampled = lot.filter(sack => sack.tuft_means.size >= 2)
  claim result.size == sampled.size
  claim every i, taken in result {
    identical(taken.tuft_means, sampled[i].tuft_means) and taken.weight == 1
  }

  lot
    .filter(sack => sack.is_sampled())
    .map(sack => Portion { tuft_means: sack.tuft_means, weight: 1 })
}

fn deviation(variance: F64) -> Microns { rounding.nearest(variance.sqrt()) }
