import ./fibers { Microns }
import ./sacks { Weight }
import ./samples

test "a sack owes its part of the rounds, rounded up, from 2 tufts to 100" {
  expect [1, 8, 9, 12, 13, 396, 397, 500].map(round => owed(10, 40, round))
    == [2, 2, 3, 3, 4, 99, 100, 100]
  expect [1, 2, 3, 100, 101].map(round => owed(40, 40, round)) == [2, 2, 3, 100, 100]
}

// In floats, 100 * (7 / 100) is just over 7.
test "a part that's a whole number isn't rounded up" { expect owed(7, 100, 100) == 7 }

// Sacks of these weights, each with so many tufts.
fn lot_of(given: [(Weight, Size)]) -> List<Sack> {
  List.filled_by(given.size, i => {
    samples.sack(i + 1, List<Microns>.filled(given[i].1, 16), given[i].0)
  })
}

fn sizes(lot: [Sack]) -> List<Size> { sample(lot).map(taken => taken.tuft_means.size) }

test "the sample is a sack's earliest tufts, up to the last round that all have completed" {
  lot = [samples.sack(1, [11, 12, 13], 10), samples.sack(2, [21, 22, 23, 24], 40)]
  expect progress(lot) == Progress { round: 4, behind: 1 }
  expect sample(lot) == [
    Portion { tuft_means: [11.0, 12.0], weight: 1_000 },
    Portion { tuft_means: [21.0, 22.0, 23.0, 24.0], weight: 4_000 },
  ]
}

test "the rounds go on until the lightest sack has given all of its tufts" {
  expect progress(lot_of([(1_000, 100), (0.01, 2)])) == Progress { round: 200_000, behind: 1 }
  expect sizes(lot_of([(1_000, 100), (0.01, 99)])) == [100, 99]
  expect sizes(lot_of([(1_000, 100), (0.01, 100)])) == [100, 100]
}

// These weights are close enough to count through every round.
type SmallWeight = Weight where it <= 0.20
type Tufts = Size where 2 <= it <= 100
type Given = List<(SmallWeight, Tufts)> where 1 <= it.size <= 4

// Whether a sack with this many tufts has to give another by this round.
fn must_give(tufts: Size, weight: Weight, top: Weight, round: Int) -> Bool {
  tufts < 2 or (tufts < 100 and top * tufts < weight * round)
}

test "it agrees with taking tufts one round at a time" (given: Given) {
  top = given.map(it => it.0).max() else never
  lot = lot_of(given.map(it => (it.0, it.1)))
  var taken = List<Size>.filled(given.size, 0)
  for round in 1..=2_000 {
    if given.find_where(it => must_give(it.1, it.0, top, round)) is some(behind) {
      expect progress(lot) == Progress { round: round - 1, behind }
      break
    }

    for i, (weight, _) in given {
      while must_give(taken[i], weight, top, round) { taken[i] += 1 }
    }
  }

  expect sizes(lot) == taken
}
