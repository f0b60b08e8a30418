// The chart's words and numbers.
import ./counts { Counts }
import ./intervals { Interval, Points, Verdict }

pub fn signed(points: Points) -> Text {
  if points > 0 { "+{points}" } else if points < 0 { "−{points.abs()}" } else { "{points}" }
}

pub fn range(interval: Interval) -> Text { "{signed(interval.low)} to {signed(interval.high)}" }

pub fn fraction(counts: Counts) -> Text {
  "{counts.clicks.with_commas()} / {counts.recipients.with_commas()}"
}

pub fn percent(counts: Counts) -> Text {
  rate = Points.from_ratio(100 * counts.clicks, counts.recipients, :half_even)
    else panic("a rate is at most 100%")
  "{rate}%"
}

pub table variant_verdict(verdict: Verdict) -> Str {
  :winner  => "Winner"
  :loser   => "Worse"
  :unclear => "Unclear"
}

pub table idea_verdict(verdict: Verdict) -> Str {
  :winner  => "Helps"
  :loser   => "Hurts"
  :unclear => "Unclear"
}
