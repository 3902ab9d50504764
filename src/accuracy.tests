// Checks the statistics as a whole. These tests make up lots whose true fineness is known, and
// sample each as the server advises, asking again after every step. Asking that often gives a
// misleading sample many chances, which the confidence level alone doesn't allow for.
import random
import ./fibers { Microns, Tally }
import ./grades { Grade }
import ./sacks { Sack, Weight }
import ./samples
import ./verdicts { Verdict }

// How lots vary, in microns. `drift` is how far off the instrument reads, within its tolerance.
data Herd {
  sacks: Size,
  between: F64,
  within: F64,
  drift: F64 = 0.0,
  weights: List<Weight> = [],
  pockets: F64 = 0.0,  // the share of tufts that are 21 µm, whatever their sack's fineness
}

// The sack at this place in the draw, which has that number too.
fn Herd.sack(self, place: Size, tufts: [Tally]) -> Sack {
  samples.sack_of(place + 1, tufts, @weights.get(place))
}

// Returns each sack's true fineness. Their mean, by weight, is exactly `fineness`.
fn make_lot(herd: Herd, fineness: F64, edit rng: random.Rng) -> List<F64> {
  offsets = List.filled_by(herd.sacks, _ => herd.between * rng.normal())
  var total = 0.0, total_weight = 0.0
  for i, offset in offsets {
    weight = if herd.weights.is_empty() { 1.0 } else { F64(herd.weights[i]) }
    total += weight * offset
    total_weight += weight
  }

  center = total / total_weight
  offsets.map(offset => fineness + offset - center)
}

fn draw_tuft(herd: Herd, fineness: F64, edit rng: random.Rng) -> Tally {
  if herd.pockets > 0.0 and rng.float() < herd.pockets { return samples.tuft(21) }

  width = fineness + herd.within * rng.normal() + herd.drift
  samples.tuft(Microns.from_float(width, :half_even) else panic("huge"))
}

fn follow_advice(herd: Herd, truth: [F64], edit rng: random.Rng) -> Verdict {
  var tufts = List.filled(truth.size, List<Tally>())
  var lot = List.filled_by(truth.size, i => herd.sack(i, []))
  loop {
    verdict = verdicts.judge(lot, [])
    :sample(number, _, _) = verdict else return verdict
    tufts[number - 1].push(draw_tuft(herd, truth[number - 1], edit rng))
    lot[number - 1] = herd.sack(number - 1, tufts[number - 1])
  }
}

data Outcomes { right: Int = 0, wrong: Int = 0, undecided: Int = 0, tufts: Int = 0 }

fn grade_lots(count: Int, herd: Herd, fineness: F64, deserved: Grade) -> Outcomes {
  var outcomes = Outcomes {}, rng = random.new(1)
  for _ in 0..count {
    match follow_advice(herd, make_lot(herd, fineness, edit rng), edit rng) {
      :final(given) => {
        if given.grade == deserved { outcomes.right += 1 } else { outcomes.wrong += 1 }
        outcomes.tufts += given.finding.tufts
      }
      :undecided(_) => outcomes.undecided += 1
      :finish(_, _) | :sample(_, _, _) | :check(_, _) =>
        panic("the advice was followed, and all was checked")
    }
  }

  outcomes
}

const usual_herd = Herd { sacks: 10, between: 0.8, within: 0.5 }

// Lots just to each side of a boundary. `push` is the direction of the wrong grade.
data CloseLot { fineness: F64, deserved: Grade, push: F64 }

const close_lots: List<CloseLot> = [
  CloseLot { fineness: 16.49, deserved: :first, push: 1.0 },
  CloseLot { fineness: 16.51, deserved: :second, push: -1.0 },
]

// Whether a cheat would go back to this sack, which hasn't yet come out well past the boundary.
fn CloseLot.is_worth_another_tuft(self, sack: Sack) -> Bool { (sack.mean() - 16.5) * @push < 0.3 }

test "lots in the middle of a grade all get it, from 40 tufts or fewer on average" {
  set_time_limit(120s)
  outcomes = grade_lots(200, usual_herd, 16.0, :first)
  expect outcomes.right == 200
  expect outcomes.tufts <= 200 * 40
}

test "of lots a hundredth of a micron from a boundary, under 1% get a wrong final grade" {
  set_time_limit(120s)
  herd = Herd { ..usual_herd, sacks: each(1, 10, 50) }
  expect grade_lots(200, herd, 16.49, :first).wrong < 2
}

test "with an instrument as coarse as its checks allow, under 4% of close lots get a wrong grade" {
  set_time_limit(120s)
  expect grade_lots(200, Herd { ..usual_herd, drift: 0.10 }, 16.49, :first).wrong < 8
}

// Each of its sacks is even, and is one of two kinds of down.
type DownWidth = Microns where 5 <= it <= 30
type Mix = List<Bool> where 1 <= it.size <= 30

test "a lot of up to 30 sacks never gets a wrong final grade for being mixed" (
  mix: Mix,
  one: DownWidth,
  other: DownWidth,
) {
  truth = mix.map(is_one => if is_one { one } else { other })
  herd = Herd { sacks: mix.size, between: 0.0, within: 0.0 }
  var rng = random.new(1)
  if follow_advice(herd, truth.map(width => F64(width)), edit rng) is :final(given) {
    fineness = Microns.units(truth.sum(width => width.units) / truth.size)
    expect given.grade == grades.grade_of(fineness)
  }
}

// A cheat who knows every sack can only choose how far down the draw to go, and how many tufts to
// take from all of those (`picking_decides_nothing`). This one tries every place in the draw, and
// stops at a wrong grade if it can.
test "a cheat who chooses how many sacks to open gets a wrong grade for under 1% of close lots" {
  set_time_limit(120s)
  herd = Herd { ..usual_herd, sacks: 50 }
  var cheated = 0, rng = random.new(1)
  for _ in 0..300 {
    truth = make_lot(herd, 16.49, edit rng)
    var lot = List.filled_by(herd.sacks, i => herd.sack(i, []))
    for i, fineness in truth {
      lot[i] = herd.sack(i, List.filled_by(2, _ => draw_tuft(herd, fineness, edit rng)))
      if verdicts.judge(lot, []) is :final(given) and given.grade != :first {
        cheated += 1
        break
      }
    }
  }

  expect cheated < 3
}

// This cheat goes back to a sack for as long as it looks to be on the honest side of the boundary.
test "a cheat who chooses which sacks to go back to gets a wrong grade for under 1% of close lots" {
  set_time_limit(120s)
  herd = Herd { sacks: 100, between: 0.3, within: 1.2 }
  close = each(close_lots)
  var cheated = 0, rng = random.new(1)
  for _ in 0..200 {
    var lot = List<Sack>()
    for i, truth in make_lot(herd, close.fineness, edit rng) {
      var tufts = List.filled_by(2, _ => draw_tuft(herd, truth, edit rng))
      while tufts.size < 20 and close.is_worth_another_tuft(herd.sack(i, tufts)) {
        tufts.push(draw_tuft(herd, truth, edit rng))
      }

      lot.push(herd.sack(i, tufts))
    }

    if verdicts.judge(lot, []) is :final(given) and given.grade != close.deserved { cheated += 1 }
  }

  expect cheated < 2
}

// ## Weighed lots

fn weighed(weights: [Weight]) -> Herd { Herd { ..usual_herd, sacks: weights.size, weights } }

const sorted_clip = weighed([6, 8, 35, 40, 40, 25])

// In the last three, one sack has 80%, 96% and 99.999% of the weight.
const weighed_herds: List<Herd> = [
  sorted_clip,
  weighed(List<Weight>.filled(10, 12.5)),
  weighed(List<Weight>.filled(39, 1) + [161]),
  weighed([50, 1, 1]),
  weighed([1_000, 0.01]),
]

test "weighed lots in the middle of a grade all get it" {
  set_time_limit(120s)
  expect grade_lots(200, each(weighed_herds), 16.0, :first).right == 200
}

test "of weighed lots a hundredth of a micron from a boundary, under 1% get a wrong final grade" {
  set_time_limit(120s)
  (herd, close) = (each(weighed_herds), each(close_lots))
  expect grade_lots(1_000, herd, close.fineness, close.deserved).wrong < 10
}

test "with an instrument as far off as its checks allow, under 4% of close weighed lots get a wrong grade" {
  set_time_limit(120s)
  close = each(close_lots)
  herd = Herd { ..each(weighed_herds), drift: 0.10 * close.push }
  expect grade_lots(1_000, herd, close.fineness, close.deserved).wrong < 40
}

// This cheat goes back to each sack in turn for as long as it looks to be on the honest side of the
// boundary, and stops at a wrong grade if there ever is one.
fn can_cheat(herd: Herd, close: CloseLot, edit rng: random.Rng) -> Bool {
  truth = make_lot(herd, close.fineness, edit rng)
  var tufts = truth.map(fineness => List.filled_by(2, _ => draw_tuft(herd, fineness, edit rng)))
  var lot = List.filled_by(herd.sacks, i => herd.sack(i, tufts[i]))
  for _ in 0..30 {
    for i, fineness in truth {
      if not close.is_worth_another_tuft(lot[i]) { continue }
      tufts[i].push(draw_tuft(herd, fineness, edit rng))
      lot[i] = herd.sack(i, tufts[i])
      if verdicts.judge(lot, []) is :final(given) and given.grade != close.deserved { return true }
    }
  }

  false
}

test "a cheat who chooses which weighed sacks to go back to gets a wrong grade for under 1%" {
  set_time_limit(120s)
  close = each(close_lots)
  herd = Herd { ..each(sorted_clip, weighed([50, 1, 1])), between: 0.3, within: 1.2 }
  var cheated = 0, rng = random.new(1)
  for _ in 0..1_000 {
    if can_cheat(herd, close, edit rng) { cheated += 1 }
  }

  expect cheated < 10
}

type WeighedMix = List<(Weight, DownWidth)> where 1 <= it.size <= 40

test "a weighed lot of even sacks never gets a wrong final grade, whatever they weigh" (
  mix: WeighedMix,
) {
  herd = Herd { ..weighed(mix.map(it => it.0)), between: 0.0, within: 0.0 }
  var rng = random.new(1)
  if follow_advice(herd, mix.map(it => F64(it.1)), edit rng) is :final(given) {
    total = mix.sum(it => it.0.units * it.1.units)
    expect given.grade == grades.grade_of(Microns.units(total.ceil_div(mix.sum(it => it.0.units))))
  }
}

// ## Coarse pockets

// Each lot is `first`, though all but its pockets are superfine. Thirty tufts miss every pocket of
// 1, 42 and 215 such lots in 1,000, on average.
table Pockets | share: F64 | rest: F64 | most_wrong: Int {
  fifth       | 0.20       | 14.50     | 20
  tenth       | 0.10       | 15.00     | 70
  twentieth   | 0.05       | 15.25     | 260
}

test "coarse pockets get a lot a wrong final grade about as seldom as 30 tufts miss them" {
  set_time_limit(120s)
  (kind, pockets) = (each(Herd { ..usual_herd, sacks: 3 }, sorted_clip), each(Pockets.all))
  herd = Herd { ..kind, between: 0.0, within: 0.0, pockets: pockets.share }
  expect grade_lots(1_000, herd, pockets.rest, :first).wrong <= pockets.most_wrong
}
