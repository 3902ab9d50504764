import ./sacks { Weight }
import ./samples { sack, sack_of, tuft }

// A lot whose sacks were drawn in the order of their numbers. Those after `opened` are untouched.
fn lot_of(size: SackNumber, opened: [Sack]) -> List<Sack> {
  var lot = copy opened
  for number in opened.size + 1..=size { lot.push(Sack(number, [])) }
  lot
}

fn tufts_at(width: Microns, count: Size) -> List<Microns> { List<Microns>.filled(count, width) }

type DownWidth = Microns where 5 <= it <= 30

fn repeated(widths: [DownWidth], times: Size) -> List<Microns> {
  List<Microns>.filled_by(widths.size * times, i => widths[i % widths.size])
}

// All 100 of a sack's tufts, near both limits of down.
const wild_widths = repeated([5, 28], 50)

// The first `count` sacks, whose tufts are all alike.
fn even_sacks(
  count: Size,
  width: Microns,
  tufts_each: Size = 2,
  weight: Weight? = none,
) -> List<Sack> {
  List.filled_by(count, i => sack(i + 1, tufts_at(width, tufts_each), weight))
}

// What a verdict shows of a lot that has no unfinished tuft.
fn figures_of(verdict: Verdict) -> Finding? {
  match verdict {
    :sample(_, _, so_far) => so_far
    :final(given) => given.finding
    :undecided(found) | :check(_, found) => found
    :finish(_, _) => panic("every tuft is whole")
  }
}

test "thousands of fibers from one tuft, or many tufts from one sack, grade nothing" {
  expect judge(lot_of(5, [sack_of(1, [tuft(13, 10_000)])]), []) == :sample(1, :start, none)
  many_tufts = sack(1, tufts_at(13, 100))
  expect judge(lot_of(5, [many_tufts]), []) == :sample(2, :start, none)
  expect judge(lot_of(5, even_sacks(2, 13, 15)), []) == :sample(3, :start, none)
  expect judge(even_sacks(5, 13, 6), []) is :final(FinalGrade { grade: :superfine, .. })
}

test "a lot needs all of its sacks, or the first 30 drawn" {
  (size, needed) = each((3, 3), (4, 4), (29, 29), (30, 30), (31, 30), (1_000, 30))
  tufts_each = max(2, 30.ceil_div(needed))
  expect judge(lot_of(size, even_sacks(needed - 1, 13, tufts_each)), [])
    == :sample(needed, :start, none)
  expect judge(lot_of(size, even_sacks(needed, 13, tufts_each)), []) is :final(_)
}

test "a lot of one or two sacks needs all of them, and 30 tufts" {
  expect judge(even_sacks(1, 13, 29), []) == :sample(1, :tuft, none)
  expect judge(even_sacks(1, 13, 30), []) is :final(_)
  expect judge(lot_of(2, even_sacks(1, 13, 30)), []) == :sample(2, :start, none)
  for ahead in [15, 16] {
    expect judge([sack(1, tufts_at(13, ahead)), sack(2, tufts_at(13, 14))], [])
      == :sample(2, :tuft, none)
  }

  expect judge(even_sacks(2, 13, 15), []) is :final(_)
}

test "a grade waits for the instruments' checks, but advice doesn't" {
  expect judge(even_sacks(3, 13, 10), ["east"]) is :check(["east"], _)
  expect judge(lot_of(100, even_sacks(30, 16.4)), ["east"]) is :sample(31, :start, some(_))
}

test "when the sacks disagree it opens another, and when tufts do it takes more of those" {
  uneven_lot = [sack(1, tufts_at(11, 2)), sack(2, tufts_at(21, 2))] + even_sacks(30, 16)[2..]
  expect judge(lot_of(100, uneven_lot), []) is :sample(31, :start, some(_))
  uneven_sack = [sack(1, tufts_at(16, 2)), sack(2, [12, 20])] + even_sacks(15, 16)[2..]
  expect judge(uneven_sack, []) is :sample(1, :tuft, some(_))
}

test "sacks that were picked by hand can't make a grade" {
  expect judge([Sack(9, [])] + even_sacks(8, 13, 4), []) == :sample(9, :start, none)
}

test "a sack that was picked by hand holds up a grade if it's coarser than the rest" {
  drawn = lot_of(99, even_sacks(30, 15.2))
  expect judge(drawn + [sack(100, tufts_at(15.2, 2))], []) is :final(_)
  expect judge(drawn + [sack(100, tufts_at(20, 2))], []) is :sample(31, :start, some(so_far))
    and so_far.mean == 15.2
    and so_far.sacks == 30
}

test "a sack that was picked by hand holds up a grade if it's finer than the rest" {
  drawn = lot_of(99, even_sacks(30, 19.5))
  expect judge(drawn + [sack(100, tufts_at(19.5, 2))], []) is :final(_)
  expect judge(drawn + [sack(100, tufts_at(14, 2))], []) is :sample(31, :start, some(so_far))
    and so_far.mean == 19.5
    and so_far.range.low < 19
}

test "sacks that were picked by hand can't narrow a range until it's final" {
  all = even_sacks(100, 16.3)
  expect judge(all, []) is :final(FinalGrade { grade: :first, .. })

  by_draw = judge(lot_of(100, all[..30]), [])
  expect by_draw is :sample(31, :start, some(_))
  expect judge(lot_of(31, all[..30]) + all[31..], []) == by_draw
}

test "a sack that was picked by hand can't turn a final grade into an undecided one" {
  drawn = lot_of(99, even_sacks(60, 16.32))
  expect judge(drawn + [Sack(100, [])], []) is :final(FinalGrade { grade: :first, .. })
  expect judge(drawn + [sack(100, tufts_at(17.2, 2))], []) is :sample(61, :start, some(so_far))
    and so_far.range == Range { low: 16.14, high: 16.51 }
}

test "a lot that its draw leaves undecided isn't sampled further for a picked sack's sake" {
  expect judge(lot_of(99, even_sacks(60, 16.5)) + [sack(100, tufts_at(17.2, 2))], [])
    is :undecided(_)
}

test "a sack that was skipped is asked for, even where another tuft would tell more" {
  drawn = [sack(1, tufts_at(16, 2)), sack(2, [10, 22])] + even_sacks(30, 16)[2..]
  expect judge(lot_of(32, drawn), []) is :sample(1, :tuft, some(_))
  expect judge(lot_of(31, drawn) + [sack(32, tufts_at(16, 2))], []) is :sample(31, :start, some(_))
}

// Every sack is half 15.45 and half 17.45 µm, so the lot is 16.45, which is `first`. The buyer goes
// back only to the sacks whose first two tufts happened to be fine.
test "going back to just the sacks that looked fine can't get a lot a coarser grade" {
  lot = List.filled_by(40, i => {
    if i % 2 == 0 {
      sack(i + 1, [15.45, 15.45, 17.45, 17.45])
    } else {
      sack(i + 1, tufts_at(17.45, 2))
    }
  })

  expect judge(lot, []) is :sample(_, :tuft, some(so_far)) and so_far.mean == 16.45
}

test "more tufts are asked of each sack in turn, and count once all have given one" {
  var lot = even_sacks(3, 16.28, 10)
  for i in 0..3 {
    expect judge(lot, []) is :sample(asked, :tuft, some(so_far))
      and asked == i + 1
      and so_far.tufts == 30
    lot[i] = sack(i + 1, tufts_at(16.28, 11))
  }

  expect judge(lot, []) is :final(given) and given.finding.tufts == 33
}

test "a tuft that was taken out of turn holds up a grade that it casts doubt on" {
  others = even_sacks(3, 15, 10)[1..]
  expect judge([sack(1, tufts_at(15, 11))] + others, []) is :final(_)
  expect judge([sack(1, tufts_at(15, 10) + [22])] + others, []) is :sample(2, :tuft, some(so_far))
    and so_far.mean == 15
}

test "a lot on a boundary is undecided once its range is narrow" {
  expect judge(even_sacks(10, 16.50, 3), []) is :sample(_, :tuft, some(_))
  expect judge(even_sacks(30, 16.50), ["east"]) is :check(["east"], _)
  expect judge(even_sacks(30, 16.50), []) is :undecided(finding)
    and finding.range == Range { low: 16.31, high: 16.69 }
}

test "a wild lot is undecided once its sacks have given all of their tufts" {
  expect judge([sack(1, wild_widths[..99])], []) is :sample(1, :tuft, _)
  expect judge([sack(1, wild_widths)], []) is :undecided(_)
}

test "a lot isn't given up on while it has a sack to open" {
  exhausted = List.filled_by(30, i => sack(i + 1, wild_widths))
  expect judge(lot_of(31, exhausted), []) is :sample(31, :start, some(_))
}

test "a sack of hair is pointed out" {
  hair = sack_of(1, [tuft(80, 500), tuft(80, 500).plus(tuft(16, 20))])
  expect judge(lot_of(3, [hair]), []) == :sample(1, :down, none)
}

test "a large tuft of good down isn't called hair for the coarse fibers in it" {
  good = sack_of(1, [tuft(15, 9_000).plus(tuft(80, 1_500))])
  expect judge(lot_of(3, [good]), []) == :sample(1, :start, none)
}

test "a tuft with 50 to 99 fibers of down comes before any other verdict, in any sack" {
  others = each(even_sacks(30, 13), even_sacks(60, 16.5), even_sacks(30, 16.4), [
    sack_of(1, [tuft(80, 1_000)]),
  ])
  unchecked_by = each(List<Text>(), ["east"])
  for down in [49, 50, 99, 100] {
    last = sack_of(100, [tuft(80, 60), tuft(19, down).plus(tuft(80, 60)).plus(tuft(1, 60))])
    expect judge(lot_of(99, others) + [last], unchecked_by)
      == if down is 50 | 99 { :finish(100, 2) } else { judge(lot_of(100, others), unchecked_by) }
  }
}

// Few tufts, of any width that down can have, in few sacks. In a large lot, those come after 29
// sacks that count.
type SackWidths = List<DownWidth> where it.size <= 4
type LotWidths = List<SackWidths> where 1 <= it.size <= 6

// A small lot has figures only once its few widths have been repeated.
type Repeats = Size where 1 <= it <= 25

test "any sample gets a verdict, whose advice can be followed and whose range holds its mean" (
  widths: LotWidths,
  times: Repeats,
  is_large: Bool,
) {
  var lot = even_sacks(if is_large { 29 } else { 0 }, 16)
  for taken in widths { lot.push(sack(lot.size + 1, repeated(taken, times))) }

  verdict = judge(lot, [])
  if verdict is :sample(number, need, _) { expect lot[number - 1].is_sampled() == (need is :tuft) }
  finding = figures_of(verdict) else return
  expect finding.range.low <= finding.mean <= finding.range.high
}

// ## Later sacks that are behind the first 30

type Count = Size where it <= 5
type Counts = List<Count> where it.size <= 6

// Every tuft is on a boundary and the range is narrow, so only a sack that's behind is a reason to
// go on. One of the first 30 may have fewer tufts than the rest of them.
test "a lot is undecided just when no later sack that counts is behind the first 30" (
  one: Count,
  later: Counts,
  is_checked: Bool,
) {
  fewest_of_30 = min(2 + one, 5)
  counts = List<Size>.filled(29, 5) + [fewest_of_30] + later
  lot = List.filled_by(counts.size, i => sack(i + 1, tufts_at(16.5, counts[i])))
  counting = counts[..counts.find_where(count => count < 2) else counts.size]
  fewest = counting.min() else never

  verdict = judge(lot, if is_checked { [] } else { ["east"] })
  if fewest == fewest_of_30 {
    expect if is_checked { verdict is :undecided(_) } else { verdict is :check(_, _) }
  } else if counts[counting.size..].any(count => count >= 2) {
    expect verdict is :sample(asked, :start, some(_)) and asked == counting.size + 1
  } else {
    expect verdict is :sample(asked, :tuft, some(_)) and counting.find(fewest) == asked - 1
  }
}

test "a later sack that's behind holds up no grade, and no weighed lot" {
  expect judge(even_sacks(30, 16, 3) + [sack(31, tufts_at(16, 2))], []) is :final(_)
  weighed = List.filled_by(31, i => sack(i + 1, tufts_at(16.5, if i < 30 { 3 } else { 2 }), 5))
  expect judge(weighed, []) is :undecided(_)
}

// Unopened sacks are most of this lot's uncertainty, so a wide range calls for another.
test "a later sack is asked to catch up only once there's no other reason to sample" {
  for (opened, asked, need) in [(31, 32, Need.start), (60, 60, Need.tuft)] {
    drawn = even_sacks(opened - 1, 16.5, 3) + [sack(opened, tufts_at(16.5, 2))]
    expect judge(lot_of(1_000, drawn), []) is :sample(number, needed, some(_))
      and (number, needed) == (asked, need)
  }
}

// ## Weighed lots

test "a weighed lot needs every sack, however many there are" {
  size = each(31, 1_000)
  light = even_sacks(size - 1, 14, weight: 0.01)
  expect judge(light + [sack(size, [22], 1_000)], []) == :sample(size, :start, none)
  expect judge(light + [sack_of(size, [tuft(80, 1_000)], 1_000)], []) == :sample(size, :down, none)

  whole = light + [sack(size, tufts_at(22, 4), 1_000)]
  expect judge(whole, ["east"]) is :check(["east"], _)
  expect judge(whole, []) is :final(given)
    and given.grade == :ungraded
    and given.finding.sacks == size
}

test "30 tufts show no figures unless they're all in the sample" {
  expect judge([sack(1, tufts_at(14, 30), 10), sack(2, tufts_at(17, 23), 40)], [])
    == :sample(2, :tuft, none)
}

test "a weighed lot on a boundary is undecided once its range is narrow" {
  light = sack(2, tufts_at(16.5, 2), 1)
  expect judge([sack(1, tufts_at(16.5, 46), 1_000), light], []) is :sample(1, :tuft, _)
  expect judge([sack(1, tufts_at(16.5, 48), 1_000), light], []) is :undecided(finding)
    and finding.range == Range { low: 16.30, high: 16.70 }
}

test "round 100 isn't complete until the light sacks have given their part" {
  heavy = sack(1, repeated([15.5, 17.5], 50), 50)
  expect judge([heavy, sack(2, tufts_at(16.5, 2), 1.01)], []) is :sample(2, :tuft, _)
  expect judge([heavy, sack(2, tufts_at(16.5, 3), 1.01)], []) is :undecided(_)
}

// Once their round is complete, the picked tufts count like any others.
test "after round 100, the rounds go on only while extra tufts are all that hold up a grade" {
  heavy = sack(1, tufts_at(16.2, 100), 50)
  (light, asked) = (sack(2, tufts_at(16.2, 2), 1), sack(2, tufts_at(16.2, 3), 1))
  expect judge([heavy, light, sack(3, tufts_at(16.2, 2), 1)], []) is :final(_)

  picked = sack(3, tufts_at(16.2, 2) + tufts_at(28, 8), 1)
  expect judge([heavy, light, picked], []) is :sample(2, :tuft, some(so_far))
    and so_far.mean == 16.2
  expect judge([heavy, asked, picked], []) is :undecided(found) and found.tufts == 106
}

test "sacks of one weight are judged as they are with none" (
  widths: LotWidths,
  times: Repeats,
  weight: Weight,
) {
  plain = judge(List.filled_by(widths.size, i => sack(i + 1, repeated(widths[i], times))), [])
  weighed =
    judge(List.filled_by(widths.size, i => sack(i + 1, repeated(widths[i], times), weight)), [])
  expect weighed == match plain {
    :sample(number, need, so_far) =>
      Verdict.sample(number, need, so_far.map(found => with_weight(found, weight)))
    :final(given) => :final(FinalGrade { ..given, finding: with_weight(given.finding, weight) })
    :undecided(found) => :undecided(with_weight(found, weight))
    :check(_, _) | :finish(_, _) => panic("every tuft is whole, and all was checked")
  }
}

fn with_weight(found: Finding, each_weighs: Kilograms) -> Finding {
  Finding { ..found, weight: each_weighs * found.sacks }
}

type WeighedSacks = List<(Weight, DownWidth, DownWidth, SackWidths)> where 1 <= it.size <= 6

test "whatever its sacks weigh, a lot's range holds the weighted mean of all its tufts" (
  given: WeighedSacks,
) {
  var lot = List<Sack>(), total = 0.0
  for (weight, first, second, rest) in given {
    widths = repeated([first, second] + rest, 15)
    lot.push(sack(lot.size + 1, widths, weight))
    total += F64(weight) * widths.sum(width => F64(width)) / F64(widths.size)
  }

  finding = figures_of(judge(lot, [])) else panic("every sack gave 30 tufts or more")
  mean = rounding.nearest(total / given.sum(it => F64(it.0)))
  expect finding.range.low <= mean <= finding.range.high
}
