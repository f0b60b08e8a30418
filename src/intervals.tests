import ./samples { out_of, outcomes }

// These were worked out separately, by adding up binomial terms.
test "intervals match reference values, rounded outward" {
  expect compare(out_of(56, 70), out_of(48, 80), 0.025)
    == Interval { low: 4.38, estimate: 20.00, high: 34.42 }
  expect compare(out_of(60, 1000), out_of(30, 1000), 0.025)
    == Interval { low: 1.12, estimate: 3.00, high: 4.92 }
  expect compare(out_of(60, 1000), out_of(30, 1000), 0.0005)
    == Interval { low: -0.11, estimate: 3.00, high: 6.23 }
  expect compare(out_of(10, 10), out_of(0, 10), 0.025)
    == Interval { low: 56.37, estimate: 100.00, high: 100.00 }
  expect compare(out_of(0, 100), out_of(0, 2000), 0.025)
    == Interval { low: -0.19, estimate: 0.00, high: 3.63 }
}

test "an interval that touches zero has no winner or loser" {
  expect Interval { low: 0.00, estimate: 2.00, high: 4.00 }.verdict() == :unclear
  expect Interval { low: 0.01, estimate: 2.00, high: 4.00 }.verdict() == :winner
  expect Interval { low: -4.00, estimate: -2.00, high: 0.00 }.verdict() == :unclear
  expect Interval { low: -4.00, estimate: -2.00, high: -0.01 }.verdict() == :loser
}

test "one lucky click in a small group isn't a win" {
  expect compare(out_of(1, 20), out_of(15, 5000), 0.000625).verdict() == :unclear
}

type Recipients = Int where 1 <= it <= max_recipients

test "no clicks leave room for every rate that could plausibly give none" (
  variant: Recipients,
  control: Recipients,
) {
  interval = compare(out_of(0, variant), out_of(0, control), 0.025)
  expect interval.low < 0 and interval.estimate == 0 and interval.high > 0

  // At each end, getting no clicks has a chance of 2.5% at most.
  for (end, recipients) in [(interval.high, variant), (interval.low, control)] {
    expect (F64(10_000 - end.units.abs()) / 10_000.0).powi(recipients) <= 0.025
  }
}

test "swapping the groups mirrors the interval" (variant: Counts, control: Counts) {
  forward = compare(variant, control, 0.001)
  expect compare(control, variant, 0.001)
    == Interval { low: -forward.high, estimate: -forward.estimate, high: -forward.low }
}

test "a smaller tail never narrows an interval" (variant: Counts, control: Counts) {
  loose = compare(variant, control, 0.025)
  strict = compare(variant, control, 0.0001)
  expect strict.low <= loose.low and loose.high <= strict.high
}

// The proof of width rests on this floor. If a margin ever sat on it, the search would have failed.
test "the exact limit clears the margin's floor, even at the lowest confidence" (counts: Counts) {
  sample = Sample.of(counts)
  if counts.clicks > 0 {
    expect sample.margin_below(0.125) > sample.rate / (sample.size + 1.0)
  }
}

test "the extreme counts all get an interval around their difference" {
  var extremes = List<Counts>()
  for size in [1, 3, 1_000_000, max_recipients] {
    for clicks in [0, 1, size / 2, size - 1, size] { extremes.push(out_of(clicks, size)) }
  }

  tail = each(0.25, 1e-10)
  for variant in extremes {
    for control in extremes {
      interval = compare(variant, control, tail)
      difference = 10_000.0 * (variant.rate() - control.rate())
      expect F64(interval.low.units) <= difference <= F64(interval.high.units)
    }
  }
}

// Bisection tries halves, quarters and so on, which these sizes can cancel exactly.
test "groups whose size is near a power of two get their margins" {
  for power in 3..40 {
    for size in ((1 << power) - 4)..=((1 << power) + 4) {
      no_clicks = Sample.of(out_of(0, size)).margin_above(0.025)
      expect (no_clicks / -(0.025.ln() / F64(size)).expm1()).is_near(1.0, 0.01)
      for clicks in [1, 3, size / 4, size / 2, size - 1] {
        sample = Sample.of(out_of(clicks, size))
        expect sample.margin_below(0.025) > 0.0 and sample.margin_above(0.025) > 0.0
      }
    }
  }
}

test "a trillion recipients get the margin of the normal distribution" {
  margin = Sample { rate: 0.5, size: 1e12 }.margin_below(0.025)
  expect (margin / 0.5e-6).is_near(1.96, 0.01)
}

test "a variant that's no better wins no more often than the tail allows" {
  tail = each(0.025, 0.000625)
  (variant_size, control_size, rate) =
    each((500, 500, 0.04), (50, 2000, 0.01), (20, 5000, 0.003), (2000, 100, 0.03), (30, 30, 0.5))

  var chance_of_winning = 0.0
  for (variant, variant_chance) in outcomes(variant_size, rate) {
    for (control, control_chance) in outcomes(control_size, rate) {
      if compare(variant, control, tail).verdict() is :winner {
        chance_of_winning += variant_chance * control_chance
      }
    }
  }

  expect chance_of_winning <= tail
}
