// Estimates a lot's fineness from a two-stage sample: some of its sacks, and some tufts of each.
// All widths here are in microns.
import ./fibers { Microns }
import ./grades { Range }
import ./instruments
import ./rounding
import ./statistics

// A few tufts or sacks can agree by luck, so neither is taken to vary by less than 0.25 µm.
const min_variance = 0.25 * 0.25

pub data Estimate {
  // The mean of the sacks' means, each counted by its share of their weight.
  mean: F64,

  // How much the sacks differ from each other, which one sack can't show.
  between_variance: F64?,

  // How much the tufts of one sack differ from each other, pooled over the sacks.
  within_variance: F64,

  // The uncertainty that comes from the sacks that weren't opened, and from the tufts that weren't
  // taken out of those that were.
  sack_margin: F64,
  tuft_margin: F64,
}

// What one sack gave to a sample. Its weight can be in any unit, since only its share matters.
pub data Portion { tuft_means: List<F64>, weight: Int } where weight >= 1

// The sacks have to be a random choice from a lot of `lot_size`, and how many tufts each gave
// mustn't depend on how its own turned out.
pub fn estimate(sampled: [Portion], lot_size: Size) -> Estimate {
  require sampled.all(sack => sack.tuft_means.size >= 2)
  require min(2, lot_size) <= sampled.size <= lot_size and lot_size >= 1

  // Some of the sacks can stand for the rest only if they all count alike.
  require sampled.size == lot_size or sampled.all(sack => sack.weight == sampled[0].weight)

  means = sampled.map(sack => statistics.mean(sack.tuft_means))
  count = F64(sampled.size)
  opened_share = count / F64(lot_size)
  weight = F64(sampled.sum(sack => sack.weight))

  within_variance = sampled.sum(sack => statistics.variance(sack.tuft_means) * freedom(sack))
    / sampled.sum(sack => freedom(sack))

  // How far each sack's mean may be off, and Satterthwaite's degrees of freedom for their sum.
  noise = sampled.sum(sack => weighted_noise(sack, within_variance))
  noise_freedom = noise.powi(2)
    / sampled.sum(sack => weighted_noise(sack, within_variance).powi(2) / freedom(sack))
  tuft_margin = statistics.margin(opened_share * noise / weight.powi(2), noise_freedom)

  // The sacks' means can't be expected to agree better than they're known.
  between_variance: F64? = if means.size >= 2 { statistics.variance(means) } else { none }
  sack_margin = match between_variance {
    some(observed) => {
      mean_noise = sampled.sum(sack => noise_in_mean(sack.tuft_means, within_variance)) / count
      assumed = max(max(observed, mean_noise), min_variance)
      statistics.margin((1.0 - opened_share) * assumed / count, count - 1.0)
    }
    none => 0.0  // The lot has no other sack.
  }

  Estimate {
    mean: sampled.sum(sack => F64(sack.weight) * statistics.mean(sack.tuft_means)) / weight,
    between_variance,
    within_variance,
    sack_margin,
    tuft_margin,
  }
}

// How far the lot's fineness may be from `mean`. An instrument can be off by its tolerance on every
// fiber, so that part is added whole, and no amount of sampling shrinks it.
pub fn Estimate.margin(self) -> F64 {
  // Even the wildest sample of down has margins of under 1,000 µm.
  require 0.0 <= @sack_margin <= 10_000.0, 0.0 <= @tuft_margin <= 10_000.0

  // For the proof of `range`.
  claim 0.099_999 <= result <= 20_000.0

  (@sack_margin * @sack_margin + @tuft_margin * @tuft_margin).sqrt() + F64(instruments.tolerance)
}

// The range holds the mean and 0.10 µm to each side of it, as far as down can go.
pub spec fn allows_for_drift(range: Range, mean: Microns) -> Bool {
  500 <= range.low.units <= mean.units <= range.high.units <= 3_000
    and range.low.units <= max(mean.units - 10, 500)
    and range.high.units >= min(mean.units + 10, 3_000)
}

// This is rounded outward, so that rounding never makes a range fit a grade. It stops at the limits
// of down, which down's mean can't be outside.
pub fn Estimate.range(self) -> Range {
  require 4.999 <= @mean <= 30.001
  claim allows_for_drift(result, rounding.nearest(@mean))

  // It has the whole margin on each side, to within a float's error.
  claim result.low == 5 or F64(result.low.units) <= (@mean - @margin()) * 100.0 + 0.000_01
  claim result.high == 30 or F64(result.high.units) >= (@mean + @margin()) * 100.0 - 0.000_01

  low = rounding.down(@mean - @margin())
  high = rounding.up(@mean + @margin())
  spec center = rounding.nearest(@mean)
  prove 499.3 <= F64(center.units) <= 3_000.7
  prove 500 <= center.units <= 3_000
  prove F64(low.units) + 9.4 <= F64(center.units)
  prove F64(high.units) - 9.4 >= F64(center.units)
  prove low.units <= center.units - 10
  prove high.units >= center.units + 10
  Range { low: max(low, fibers.thinnest_fiber), high: min(high, fibers.thickest_down) }
}

fn freedom(sack: Portion) -> F64 { F64(sack.tuft_means.size - 1) }

// The error variance of a sack's mean. An uneven sack is judged by its own tufts, but an even one
// gets no credit for what may be luck.
fn noise_in_mean(sack: [F64], within_variance: F64) -> F64 {
  max(max(statistics.variance(sack), within_variance), min_variance) / F64(sack.size)
}

// The error variance of a sack's mean times its weight.
fn weighted_noise(sack: Portion, within_variance: F64) -> F64 {
  F64(sack.weight).powi(2) * noise_in_mean(sack.tuft_means, within_variance)
}
