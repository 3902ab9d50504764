// What has been measured of one sack. Fibers that grew side by side are alike, so a tuft is one
// observation of its sack, however many fibers it has.
import ./fibers { Tally }
import ./labels { SackNumber, TuftNumber }
import ./statistics

const min_down_per_tuft = 100

// Leaving out a tuft with this much down could hide a coarse part of the lot.
const min_down_to_finish = 50

// A sack isn't called hair for the sake of a few coarse fibers.
const min_coarse_to_call_hair = 1_000

// It takes two tufts to see how much a sack varies.
pub const min_tufts_per_sack = 2

pub type Kilograms = Decimal(2)

// What one sack weighs, hair and all.
pub type Weight = Kilograms where 0.01 <= it <= 1_000

// What a sack counts for beside the others of its lot.
pub type RelativeWeight = Int where 1 <= it <= 100_000

// A tuft's number, and all of its fibers.
pub type NumberedTuft = MapEntry<TuftNumber, Tally>

// Whether a tuft counts.
pub fn has_enough_down(tuft: Tally) -> Bool { tuft.down >= min_down_per_tuft }

fn is_unfinished(tuft: Tally) -> Bool { min_down_to_finish <= tuft.down < min_down_per_tuft }

pub type Sack {
  pub readonly number: SackNumber,
  pub readonly weight: Weight?,  // A lot has one for every sack, or for none.
  pub readonly tally: Tally,     // of all its fibers

  // The mean width of each tuft that has enough down to count, in microns, in the order that they
  // count.
  pub readonly tuft_means: List<F64>,

  // The lowest number of a tuft that has too much down to ignore, and too little to count.
  pub readonly unfinished: TuftNumber?,
} where tuft_means.size <= labels.max_tufts

pub fn Sack.new(number: SackNumber, tufts: [NumberedTuft], weight: Weight? = none) -> Sack {
  // However many fibers a tuft has, it counts as one at most.
  claim result.tuft_means.size == tufts.count(tuft => tuft.value.down >= 100)

  // Its totals have the fibers of every tuft, even one that's too small to count.
  claim result.number == number and result.weight == weight
  claim result.tally.down == tufts.sum(tuft => tuft.value.down)
  claim result.tally.coarse == tufts.sum(tuft => tuft.value.coarse)
  claim result.tally.rejected == tufts.sum(tuft => tuft.value.rejected)

  // It names the lowest-numbered tuft with 50 to 99 fibers of down, if there is one.
  claim every tuft in tufts {
    if 50 <= tuft.value.down <= 99 { result.unfinished is some(lowest) and lowest <= tuft.key }
  }

  claim if result.unfinished is some(lowest) {
    any tuft in tufts { tuft.key == lowest and 50 <= tuft.value.down <= 99 }
  }

  var tally = Tally(), tuft_means = List<F64>()
  for tuft in tufts {
    tally = tally.plus(tuft.value)
    if has_enough_down(tuft.value) { tuft_means.push(tuft.value.mean()) }
  }

  unfinished = tufts.filter(tuft => is_unfinished(tuft.value)).map(tuft => tuft.key).min()
  Sack { number, weight, tally, tuft_means, unfinished }
}

pub fn Sack.tufts(self) -> Size { @tuft_means.size }

pub fn Sack.relative_weight(self) -> RelativeWeight {
  // A sack counts by its weight, and those that have none count alike.
  claim result == if @weight is some(kilograms) { kilograms.units } else { 1 }

  @weight?.units else 1
}

pub fn Sack.is_sampled(self) -> Bool { @tufts() >= min_tufts_per_sack }

pub fn Sack.mean(self) -> F64 { statistics.mean(@tuft_means) }

// How much its tufts differ from each other.
pub fn Sack.variance(self) -> F64 { statistics.variance(@tuft_means) }

// Raw cashmere is mostly down, by count. This is true once plenty of fibers have shown the reverse.
pub fn Sack.is_mostly_hair(self) -> Bool {
  // A herder's sack is never called hair if half of it is down, or for the sake of a few fibers.
  claim if result {
    2 * @tally.down < @tally.down + @tally.coarse and @tally.coarse >= 1_000
  }

  @tally.coarse >= min_coarse_to_call_hair and @tally.coarse > @tally.down
}
