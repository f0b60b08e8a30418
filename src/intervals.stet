// Confidence intervals for the difference between two click rates, and what may be said of one.
import ./counts { Counts }
import ./numerics

// Percentage points. The table, the picture and the verdict all use these same rounded numbers.
pub type Points = Decimal(2)

pub data Interval { low: Points, estimate: Points, high: Points }
  where -100 <= low <= estimate <= high <= 100 and low < high

// The chance that's allowed for the truth to lie beyond one end of an interval.
pub type Tail = F64 where 0.0 < it < 0.5

// A click rate, and the number of recipients whose evidence it's worth.
pub data Sample { rate: F64, size: F64 }

pub fn Sample.of(counts: Counts) -> Sample {
  Sample { rate: counts.rate(), size: F64(counts.recipients) }
}

// How far the true rate may be below this one, by Clopper and Pearson's exact limit. The more usual
// Wilson limit is far too sure of a click or two in a small group, and crowns false winners.
fn Sample.margin_below(self, tail: Tail) -> F64 {
  if @rate == 0.0 { return 0.0 }
  clicks = @rate * @size
  limit = numerics.bisect(0.0, @rate, rate => {
    numerics.beta_cdf(rate, clicks, @size - clicks + 1.0) < tail
  })

  @rate - limit
}

fn Sample.margin_above(self, tail: Tail) -> F64 {
  Sample { rate: 1.0 - @rate, size: @size }.margin_below(tail)
}

// A variant's click rate minus its control's, and how far the truth may be on each side of that.
pub data Difference { value: F64, margin_below: F64, margin_above: F64 }

// Joins the two rates' margins by Newcombe's square-and-add method.
pub fn Difference.between(variant: Sample, control: Sample, tail: Tail) -> Difference {
  Difference {
    value: variant.rate - control.rate,
    margin_below: variant.margin_below(tail).hypot(control.margin_above(tail)),
    margin_above: variant.margin_above(tail).hypot(control.margin_below(tail)),
  }
}

// The ends are rounded outward, so that rounding can't make a winner or shrink a bar to nothing.
pub fn Difference.interval(self) -> Interval {
  Interval {
    low: to_points(@value - @margin_below, :floor),
    estimate: to_points(@value, :half_even),
    high: to_points(@value + @margin_above, :ceiling),
  }
}

fn to_points(difference: F64, rounding: Round) -> Points {
  Points.from_float(difference * 100.0, rounding) else panic("rates differ by at most 1")
}

pub type Verdict = winner | loser | unclear

pub fn Interval.verdict(self) -> Verdict {
  claim (result is :winner) == (@low > 0)
  claim (result is :loser) == (@high < 0)

  // No side is taken while the interval allows that there's no difference, or the opposite one.
  claim every possible: Points {
    if @low <= possible <= @high {
      (possible > 0 or result is not :winner) and (possible < 0 or result is not :loser)
    }
  }

  if @low > 0 { :winner } else if @high < 0 { :loser } else { :unclear }
}
