// Confidence intervals for the difference between two click rates, and what may be said of one.
part proofs/intervals

import ./counts { Counts, max_recipients }
import ./numerics

// Percentage points. The table, the picture and the verdict all use these same rounded numbers.
pub type Points = Decimal(2)

pub data Interval { low: Points, estimate: Points, high: Points }
  where -100 <= low <= estimate <= high <= 100 and low < high

// The chance that's allowed for the truth to lie beyond one end of an interval.
pub type Tail = F64 where 0.0 < it < 0.5

// A click rate, and the number of recipients whose evidence it's worth.
pub data Sample { rate: F64, size: F64 }
  where 0.0 <= rate <= 1.0 and 0.0 <= size <= F64(max_recipients)

pub fn Sample.of(counts: Counts) -> Sample {
  claim never panics
  claim result.rate == counts.rate() and result.size == F64(counts.recipients)

  Sample { rate: counts.rate(), size: F64(counts.recipients) }
}

// How far the true rate may be below this one, by Clopper and Pearson's exact limit. The more usual
// Wilson limit is far too sure of a click or two in a small group, and crowns false winners.
fn Sample.margin_below(self, tail: Tail) -> F64 {
  // There's always room for one more recipient, who wouldn't have clicked.
  claim result >= @rate / (@size + 1.0) - 1e-15

  // Even a trillion recipients leave a margin that's larger than any rounding error.
  claim result >= @rate * 9e-13 - 1e-15 and 0.0 <= result <= 1.0

  if @rate == 0.0 { return 0.0 }
  clicks = @rate * @size
  limit = numerics.bisect(0.0, @rate, rate => {
    numerics.beta_cdf(rate, clicks, @size - clicks + 1.0) < tail
  })

  // The exact limit is below its beta distribution's mean, for any tail under 1/e. So this changes
  // no margin, but it keeps the margin's size from depending on the accuracy of beta_cdf.
  max(@rate - limit, @rate / (@size + 1.0))
}

fn Sample.margin_above(self, tail: Tail) -> F64 {
  claim result >= (1.0 - @rate) / (@size + 1.0) - 2e-15
  claim result >= (1.0 - @rate) * 9e-13 - 2e-15 and 0.0 <= result <= 1.0

  Sample { rate: 1.0 - @rate, size: @size }.margin_below(tail)
}

// A variant's click rate minus its control's, and how far the truth may be on each side of that.
pub type Difference {
  pub readonly value: F64,
  pub readonly margin_below: F64,
  pub readonly margin_above: F64,
}
  claim -1.0 <= @value <= 1.0 and 0.0 <= @margin_below <= 2.0 and 0.0 <= @margin_above <= 2.0
  // A margin can only vanish on a side where the difference has reached -1 or 1.
  claim @margin_below >= (1.0 + @value) * 4e-13 - 2e-14
  claim @margin_above >= (1.0 - @value) * 4e-13 - 2e-14

// Joins the two rates' margins by Newcombe's square-and-add method.
pub fn Difference.between(variant: Sample, control: Sample, tail: Tail) -> Difference {
  claim never panics except [numerics.beta_fraction]
  claim result.value == variant.rate - control.rate
  claim result.margin_above >= (1.0 - variant.rate) / (variant.size + 1.0) - 2e-14
  claim result.margin_below >= (1.0 - control.rate) / (control.size + 1.0) - 2e-14

  Difference {
    value: variant.rate - control.rate,
    margin_below: square_and_add(variant.margin_below(tail), control.margin_above(tail)),
    margin_above: square_and_add(variant.margin_above(tail), control.margin_below(tail)),
  }
}

// This is `hypot`, in a form that a proof can follow.
fn square_and_add(first: F64, second: F64) -> F64 {
  proved require 0.0 <= first <= 1.0 and 0.0 <= second <= 1.0
  claim first - 1e-14 <= result and second - 1e-14 <= result and 0.0 <= result <= 2.0

  (first * first + second * second).sqrt()
}

// An interval's ends are beyond the difference's margins, or as far out as a difference can be.
spec fn covers(interval: Interval, difference: Difference) -> Bool {
  lowest = (difference.value - difference.margin_below) * 10_000.0
  highest = (difference.value + difference.margin_above) * 10_000.0
  (F64(interval.low.units) <= lowest or interval.low == -100)
    and (F64(interval.high.units) >= highest or interval.high == 100)
}

// The ends are rounded outward, so that rounding can't make a winner or shrink a bar to nothing.
// The caller rounds the estimate, since `value` isn't exact enough to tell a tie.
pub fn Difference.interval(self, estimate: Points) -> Interval {
  // So an Interval's own rule, that it has width, can't stop the command.
  claim never panics except [check_inside]

  // Rounding never pulls an end inward.
  claim covers(result, self)
  claim result.estimate == estimate

  lowest = (@value - @margin_below) * 10_000.0
  highest = (@value + @margin_above) * 10_000.0
  prove lowest < highest and lowest < 10_000.0 and highest > -10_000.0

  // Two rates can't differ by more than 100 points.
  low = Points.units(lowest.floor().to_int_clamped(-10_000, 10_000))
  high = Points.units(highest.ceil().to_int_clamped(-10_000, 10_000))
  prove F64(low.units) <= lowest or low == -100
  prove F64(high.units) >= highest or high == 100
  prove low < high
  check_inside(estimate, low, high)
  Interval { low, estimate, high }
}

fn check_inside(estimate: Points, low: Points, high: Points) {
  claim low <= estimate <= high

  if not (low <= estimate <= high) { panic("the ends were rounded away from the difference") }
}

// No hundredth of a point is nearer to the rates' exact difference, and a tie went away from zero.
spec fn is_rounded_advantage(points: Points, variant: Counts, control: Counts) -> Bool {
  denominator = variant.recipients * control.recipients
  exact = 10_000 * (variant.clicks * control.recipients - control.clicks * variant.recipients)
  twice_error = 2 * (points.units * denominator - exact)
  if exact >= 0 {
    -denominator < twice_error <= denominator
  } else {
    -denominator <= twice_error < denominator
  }
}

// A variant's click rate minus its control's, as it's printed.
pub fn advantage(variant: Counts, control: Counts) -> Points {
  claim never panics
  claim is_rounded_advantage(result, variant, control)

  lead = i128(variant.clicks) * control.recipients - i128(control.clicks) * variant.recipients
  units = (10_000 * lead).div_round(i128(variant.recipients) * control.recipients, :half_up)
    else panic("each group has a recipient")
  Points.units(Int(units))
}

// A variant's advantage over its control, with its interval.
pub fn compare(variant: Counts, control: Counts, tail: Tail) -> Interval {
  // Any two groups get an interval, unless one of these two run-time checks fails.
  claim never panics except [numerics.beta_fraction, check_inside]

  claim is_rounded_advantage(result.estimate, variant, control)

  // Nothing is crowned unless its click rate was higher, or condemned unless it was lower.
  claim if result.low > 0 { variant.rate() > control.rate() }
  claim if result.high < 0 { variant.rate() < control.rate() }

  // With no clicks, the interval reaches to both sides of zero. It leaves room for the next
  // recipient in either group to have clicked, so it's wide when the groups are small.
  claim if variant.clicks == 0 and control.clicks == 0 {
    result.low < 0 < result.high
      and F64(result.high.units) >= 10_000.0 / (F64(variant.recipients) + 1.0) - 1e-9
      and -F64(result.low.units) >= 10_000.0 / (F64(control.recipients) + 1.0) - 1e-9
  }

  difference = Difference.between(Sample.of(variant), Sample.of(control), tail)
  interval = difference.interval(advantage(variant, control))
  proof sign_follows_the_rates(variant.rate(), control.rate(), difference, interval)
  if variant.clicks == 0 and control.clicks == 0 {
    prove variant.rate() == 0.0 and control.rate() == 0.0 and difference.value == 0.0
    proof ends_reach(difference, interval, F64(variant.recipients), F64(control.recipients))
  }

  interval
}

pub type Verdict = winner | loser | unclear

pub fn Interval.verdict(self) -> Verdict {
  claim (result is :winner) == (@low > 0)
  claim (result is :loser) == (@high < 0)

  // No side is taken while the interval allows that there's no difference, or the opposite one.
  claim every possible: Points {
    if @low <= possible <= @high {
      (possible > 0 or result is not :winner) and (possible < 0 or result is not :loser)
    }
  }

  if @low > 0 { :winner } else if @high < 0 { :loser } else { :unclear }
}
