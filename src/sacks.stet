// What has been measured of one sack. Fibers that grew side by side are alike, so a tuft is one
// observation of its sack, however many fibers it has.
import ./fibers { Tally }
import ./labels { SackNumber }
import ./statistics

const min_down_per_tuft = 100

// It takes two tufts to see how much a sack varies.
const min_tufts_per_sack = 2

pub type Sack {
  pub readonly number: SackNumber,
  pub readonly tally: Tally,  // of all its fibers

  // The mean width of each tuft that has enough down to count, in microns.
  pub readonly tuft_means: List<F64>,
}

pub fn Sack.new(number: SackNumber, tufts: [Tally]) -> Sack {
  // However many fibers a tuft has, it counts as one at most.
  claim result.tuft_means.size == tufts.count(tuft => tuft.down >= 100)

  var tally = Tally(), tuft_means = List<F64>()
  for tuft in tufts {
    tally = tally.plus(tuft)
    if tuft.down >= min_down_per_tuft { tuft_means.push(tuft.mean()) }
  }

  Sack { number, tally, tuft_means }
}

pub fn Sack.tufts(self) -> Size { @tuft_means.size }

pub fn Sack.is_sampled(self) -> Bool { @tufts() >= min_tufts_per_sack }

pub fn Sack.mean(self) -> F64 { statistics.mean(@tuft_means) }

// How much its tufts differ from each other.
pub fn Sack.variance(self) -> F64 { statistics.variance(@tuft_means) }

// Raw cashmere is mostly down, by count. This is true once plenty of fibers have shown the reverse.
pub fn Sack.is_mostly_hair(self) -> Bool { @tally.coarse >= 1_000 and @tally.coarse > @tally.down }
