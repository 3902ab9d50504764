fn is_near(value: F64, expected: F64) -> Bool { (value - expected).abs() < 0.000_01 }

// Sacks that all count the same.
fn alike(sacks: [List<F64>]) -> List<Portion> {
  sacks.map(tuft_means => Portion { tuft_means, weight: 1 })
}

// The expected values were worked out apart from this code. The sacks have 3 degrees of freedom,
// and the tufts have 4.84.
test "a worked example" {
  sampled: List<List<F64>> = [[15.8, 16.2], [16.0, 17.2, 16.3], [15.1, 15.5], [16.4, 16.6]]
  found = estimate(alike(sampled), 10)
  expect is_near(found.mean, 16.075)
  expect found.between_variance is some(between) and is_near(between, 0.3225)
  expect is_near(found.within_variance, 0.192)
  expect is_near(found.sack_margin, 1.284_688)
  expect is_near(found.tuft_margin, 0.470_747)
  expect is_near(found.margin(), 1.468_220)
}

test "once every sack is open, only the tufts are in doubt" {
  found = estimate(alike([[14.0, 14.5], [18.0, 18.5]]), 2)
  expect found.sack_margin == 0.0
  expect found.tuft_margin > 0.0
}

test "samples that agree exactly aren't taken for certainty" {
  found = estimate(alike([[16.0, 16.0], [16.0, 16.0], [16.0, 16.0]]), 10)
  expect is_near(found.sack_margin, 9.925 * 0.25 * (0.7 / 3.0).sqrt())
  expect found.tuft_margin > 0.0
}

test "many tufts of an even sack don't hide an uneven one" {
  even = List.filled(100, 16.0)
  expect estimate(alike([even, [14.0, 18.0]]), 2).margin() > 2.0
}

test "a lot of one sack has no variation between sacks" {
  expect estimate(alike([[15.0, 16.0, 17.0]]), 1).between_variance is none
}

test "a range is the margin to each side of the mean, rounded outward" {
  found = Estimate {
    mean: 16.006,
    between_variance: none,
    within_variance: 0.0,
    sack_margin: 0.3,
    tuft_margin: 0.4,
  }

  expect found.range() == Range { low: 15.40, high: 16.61 }
  expect Estimate { ..found, mean: 16.004 }.range() == Range { low: 15.40, high: 16.61 }
}

test "a range stops at the limits of down, even for the wildest sample" {
  expect estimate(alike([[5.0, 5.0, 5.0]]), 1).range() == Range { low: 5, high: 6.54 }
  expect estimate(alike([[30.0, 30.0, 30.0]]), 1).range() == Range { low: 28.46, high: 30 }
  expect estimate(alike([[5.0, 30.0]]), 1).range() == Range { low: 5, high: 30 }
  expect estimate(alike([[5.0, 5.0], [30.0, 30.0]]), 1_000).range() == Range { low: 5, high: 30 }
}

// Each sack's mean has an error variance of 1, and 7 in 10 of the sacks weren't opened.
test "sacks aren't taken to agree better than their own tufts do" {
  found = estimate(alike([[15.0, 17.0], [15.0, 17.0], [15.0, 17.0]]), 10)
  expect is_near(found.sack_margin, 9.925 * (0.7 / 3.0).sqrt())
}

// These values were worked out apart from this code too. The tufts have 6.28 degrees of freedom.
test "each sack counts by its weight, but not toward how much the sacks and tufts vary" {
  sampled = [
    Portion { tuft_means: [15.8, 16.2], weight: 6 },
    Portion { tuft_means: [16.0, 17.2, 16.3, 16.9, 16.1], weight: 40 },
    Portion { tuft_means: [15.1, 15.5, 15.0], weight: 25 },
  ]
  found = estimate(sampled, 3)
  expect is_near(found.mean, 16.0)
  expect found.between_variance is some(between) and is_near(between, 0.43)
  expect is_near(found.within_variance, 0.188_571)
  expect found.sack_margin == 0.0
  expect is_near(found.tuft_margin, 0.597_016)
}

test "light sacks lend no degrees of freedom to one that's nearly all the weight" {
  light = List.filled(39, Portion { tuft_means: [14.0, 14.0], weight: 1 })
  found = estimate(light + [Portion { tuft_means: [22.0, 22.0], weight: 161 }], 40)
  expect is_near(found.tuft_margin, 63.657 * 0.25 * ((161.0 * 161.0 + 39.0) / 2.0).sqrt() / 200.0)
}
