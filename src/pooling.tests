import math
import random
import ./intervals { Interval }
import ./samples { out_of, outcomes, sample_test, send }

fn pooled(tests: [Test]) -> Interval { interval_of(Pool.of(tests, "Q").trials, 0.025) }

fn single(variant: Counts, control: Counts) -> Interval {
  intervals.compare(variant, control, 0.025)
}

test "a shared control is counted once, and other ideas aren't counted" {
  tests = [
    sample_test("May", out_of(10, 500), [
      ("Q", out_of(20, 400)),
      ("E", out_of(1, 9)),
      ("Q", out_of(15, 300)),
    ]),
    sample_test("June", out_of(7, 70), [("E", out_of(2, 80))]),
    sample_test("July", out_of(3, 200), [("Q", out_of(4, 100))]),
  ]

  pool = Pool.of(tests, "Q")
  expect pool.control == out_of(13, 700)
  expect pool.variants == out_of(39, 800)
  expect pool.trials.map(trial => trial.test_name) == ["May", "July"]
}

test "splitting a variant in three adds no evidence" {
  third = ("Q", out_of(12, 200))
  split = sample_test("May", out_of(10, 500), [third, third, third])
  expect pooled([split]) == single(out_of(36, 600), out_of(10, 500))
}

test "an idea that was tried once has its variant's interval" (variant: Counts, control: Counts) {
  expect pooled([sample_test("May", control, [("Q", variant)])]) == single(variant, control)
}

test "evenly split tests pool like one large test" {
  tests = [
    sample_test("May", out_of(10, 400), [("Q", out_of(25, 400))]),
    sample_test("June", out_of(20, 600), [("Q", out_of(35, 600))]),
  ]

  expect pooled(tests) == single(out_of(60, 1000), out_of(30, 1000))
}

// This was worked out separately, by integrating the beta density.
test "lopsided tests pool to the reference value" {
  tests = [
    sample_test("May", out_of(2, 50), [("Q", out_of(200, 5000))]),
    sample_test("June", out_of(80, 10_000), [("Q", out_of(6, 500))]),
  ]

  expect pooled(tests) == Interval { low: -0.76, estimate: 0.36, high: 1.77 }
}

test "an idea gets no credit for being sent widely in a good week" {
  // The totals are 91 against 19 clicks in 1,000, yet each test is a tie.
  tests = [
    sample_test("Good week", out_of(10, 100), [("Q", out_of(90, 900))]),
    sample_test("Bad week", out_of(9, 900), [("Q", out_of(1, 100))]),
  ]

  expect pooled(tests).estimate == 0
  expect pooled(tests).verdict() == :unclear
}

test "tests with no clicks pool into an interval with real width" {
  silent = sample_test("May", out_of(0, 200), [("Q", out_of(0, 200))])
  expect pooled([silent, silent]) == Interval { low: -0.92, estimate: 0.00, high: 0.92 }
}

test "wildly unequal tests pool to somewhere between their own differences" {
  huge = 400_000_000_000
  extremes = [out_of(0, 1), out_of(1, 1), out_of(1, huge), out_of(huge - 1, huge)]
  first = (each(extremes), each(extremes))
  second = (each(extremes), each(extremes))
  interval =
    pooled([first, second].map(((variant, control)) => sample_test("T", control, [("Q", variant)])))
  estimates = (single(first.0, first.1).estimate, single(second.0, second.1).estimate)
  expect min(estimates.0, estimates.1) <= interval.estimate <= max(estimates.0, estimates.1)
}

// Each design lists its tests' variant size, control size and click rate.
test "the pooled interval holds the true difference as often as it promises" {
  design: List<(Int, Int, F64)> = each(
    [(300, 300, 0.02), (500, 500, 0.06), (150, 150, 0.04)],
    [(30, 900, 0.005), (40, 900, 0.005), (20, 900, 0.01), (30, 900, 0.002)],
    [(50, 1000, 0.3), (1000, 50, 0.005), (400, 400, 0.005)],
  )

  var rng = random.new(1), misses = 0
  for _ in 0..1000 {
    var tests = List<Test>()
    for (variant_size, control_size, rate) in design {
      control = send(edit rng, control_size, rate)
      tests.push(sample_test("T", control, [("Q", send(edit rng, variant_size, rate + 0.01))]))
    }

    interval = pooled(tests)
    if not (interval.low <= 1.00 <= interval.high) { misses += 1 }
  }

  expect misses <= 50
}

type GroupSize = Int where 1 <= it <= 100_000
data Sizes { variant: GroupSize, control: GroupSize }

fn Sizes.weight(self) -> F64 { F64(@variant * @control) / F64(@variant + @control) }

// The click rate at which a group this size has a 2.5% chance of no clicks.
fn unlucky_rate(recipients: Int) -> F64 { 1.0 - 0.025.pow(1.0 / F64(recipients)) }

test "with no clicks, a diamond leaves room for any one group to have just been unlucky" (
  first: Sizes,
  more: List<Sizes>,
) {
  design = [first] + more
  interval = pooled(design.map(sizes => {
    sample_test("T", out_of(0, sizes.control), [("Q", out_of(0, sizes.variant))])
  }))

  total_weight = math.sum_of(design, sizes => sizes.weight())
  for sizes in design {
    units_per_rate = 10_000.0 * sizes.weight() / total_weight
    expect F64(interval.high.units) >= units_per_rate * unlucky_rate(sizes.variant)
    expect F64(interval.low.units) <= -units_per_rate * unlucky_rate(sizes.control)
  }
}

// Adds up every outcome of one test, beside another in which nobody ever clicks.
test "an idea that does nothing gets a verdict no more often than the tail allows" {
  (variant_size, control_size, rate) =
    each((1000, 15, 0.1), (15, 1000, 0.1), (2000, 50, 0.04), (50, 2000, 0.06), (200, 200, 0.02))
  (silent_variant, silent_control) = each((60, 4000), (4000, 60), (500, 10_000), (300, 300))
  silent = sample_test("Silent", out_of(0, silent_control), [("Q", out_of(0, silent_variant))])

  var chance_of_helps = 0.0, chance_of_hurts = 0.0
  for (variant, variant_chance) in outcomes(variant_size, rate) {
    for (control, control_chance) in outcomes(control_size, rate) {
      match pooled([sample_test("T", control, [("Q", variant)]), silent]).verdict() {
        :winner => chance_of_helps += variant_chance * control_chance
        :loser => chance_of_hurts += variant_chance * control_chance
        :unclear => {}
      }
    }
  }

  expect chance_of_helps <= 0.025 and chance_of_hurts <= 0.025
}

test "a tie in the average of a great many tests is still a tie" {
  (variant, control, average): (Int, Int, Points) = each((2961, 2960, 0.03), (2960, 2961, -0.03))
  trial = Trial { test_name: "T", variants: out_of(variant, 4000), control: out_of(control, 4000) }
  expect interval_of(List.filled(300_000, trial), 0.025).estimate == average
}

// Running totals would make this 0.02.
test "a tie in the average of a great many lopsided tests is still a tie" {
  trial = Trial { test_name: "T", variants: out_of(2903, 4000), control: out_of(5804, 8000) }
  expect interval_of(List.filled(300_000, trial), 0.025).estimate == 0.03
}
