// Sorts fibers into down, coarse hair and rejects, and keeps the totals that grading needs.
import server/store

pub type Microns = Decimal(2)

// Anything thinner or thicker than these is dust, straw or two fibers lying together.
pub const thinnest_fiber: Microns = 5
const thickest_fiber: Microns = 200

pub const thickest_down: Microns = 30

pub type Kind = down | coarse | rejected

// A fiber has no width if the instrument saw it but couldn't measure it.
pub fn kind_of(width: Microns?) -> Kind {
  match width {
    some(microns) if thinnest_fiber <= microns <= thickest_down => :down
    some(microns) if thickest_down < microns <= thickest_fiber => :coarse
    else => :rejected
  }
}

// The sums are exact, so they don't depend on the order that the fibers came in.
pub type Tally {
  pub readonly down: Size = 0,
  pub readonly coarse: Size = 0,
  pub readonly rejected: Size = 0,
  width_sum: Int = 0,   // of the down, in hundredths of a micron
  square_sum: Int = 0,  // of those widths' squares
}

pub Tally is store.Row

pub fn Tally.new() -> Tally { Tally {} }

spec fn is_down(width: Microns?) -> Bool { width is some(it) and 500 <= it.units <= 3_000 }
spec fn is_coarse(width: Microns?) -> Bool { width is some(it) and 3_000 < it.units <= 20_000 }

spec fn down_width(width: Microns?) -> Int {
  if is_down(width) { width?.units else 0 } else { 0 }
}

pub fn tally(widths: [Microns?]) -> Tally {
  // **Counting.** Every fiber is counted once, as its own kind.
  claim result.down + result.coarse + result.rejected == widths.size
  claim result.down == widths.count(width => is_down(width))
  claim result.coarse == widths.count(width => is_coarse(width))

  // Coarse hair and rejected fibers add nothing to the width that's averaged.
  claim result.width_sum == widths.sum(width => down_width(width))
  claim result.square_sum == widths.sum(width => down_width(width) * down_width(width))

  var counted = Tally {}
  for width in widths {
    match kind_of(width) {
      :down => {
        hundredths = (width else panic("down has a width")).units
        counted.down += 1
        counted.width_sum += hundredths
        counted.square_sum += hundredths * hundredths
      }
      :coarse => counted.coarse += 1
      :rejected => counted.rejected += 1
    }
  }

  counted
}

pub fn Tally.total(self) -> Int { @down + @coarse + @rejected }

pub spec fn Tally.total_width(self) -> Int { @width_sum }

// This is `was` with these fibers added, each as the kind that it was measured as.
pub spec fn Tally.has_added(self, was: Tally, added: Tally) -> Bool {
  @down == was.down + added.down
    and @coarse == was.coarse + added.coarse
    and @rejected == was.rejected + added.rejected
    and @width_sum == was.width_sum + added.width_sum
    and @square_sum == was.square_sum + added.square_sum
}

// This is `was` with these fibers added as rejects, and nothing of their widths.
pub spec fn Tally.has_rejected(self, was: Tally, added: Tally) -> Bool {
  (@down, @coarse, @width_sum, @square_sum) == (was.down, was.coarse, was.width_sum, was.square_sum)
    and @rejected == was.rejected + added.down + added.coarse + added.rejected
}

pub fn Tally.plus(self, other: Tally) -> Tally {
  claim result.has_added(self, other)

  Tally {
    down: @down + other.down,
    coarse: @coarse + other.coarse,
    rejected: @rejected + other.rejected,
    width_sum: @width_sum + other.width_sum,
    square_sum: @square_sum + other.square_sum,
  }
}

// The same fibers, when their widths can't be used.
pub fn Tally.all_rejected(self) -> Tally {
  claim result.total() == @total()
  claim result.down == 0 and result.coarse == 0 and result.width_sum == 0

  Tally { rejected: @total() }
}

// The down's mean width, in microns.
pub fn Tally.mean(self) -> F64 {
  require @down > 0

  F64(@width_sum) / F64(@down) / 100.0
}

// The standard deviation of the down's widths, in microns.
pub fn Tally.deviation(self) -> F64 {
  require @down > 1

  // This is exact, so rounding can't make it negative.
  spread = i128(@down) * @square_sum - i128(@width_sum) * @width_sum
  (F64(spread) / F64(@down) / F64(@down - 1)).sqrt() / 100.0
}
