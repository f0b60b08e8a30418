// Finds out whether an idea's results differ by more than chance would explain.
import math
import ./comparing { Comparison }
import ./intervals { Difference, Interval, Points, Sample, Tail }
import ./numerics
import ./pooling { Trial }

// A note is a warning and not a finding, so its threshold isn't adjusted for the number of ideas.
const threshold = 0.05

// A 95% interval reaches this many standard errors to each side.
const errors_per_margin = 1.959964

// A whole test's result, or one variant's if it has a subject.
pub data Extreme { test_name: Text, subject: Text? = none, estimate: Points }

// The trials are spread too widely as a whole, or there's a gap between two of their intervals, or
// between two variants' intervals.
pub type Evidence = spread(p_value: F64) | test_gap | variant_gap

// The extremes are the results that pull hardest each way, and not merely the noisiest.
pub data Disagreement { evidence: Evidence, worst: Extreme, best: Extreme }

// One trial's interval lies wholly above another's.
pub spec fn tests_are_apart(trials: [Trial], tail: Tail) -> Bool {
  any upper in trials {
    any lower in trials {
      intervals.compare(upper.variants, upper.control, tail).low
        > intervals.compare(lower.variants, lower.control, tail).high
    }
  }
}

// One variant's interval lies wholly above another's.
pub spec fn variants_are_apart(rows: [Comparison]) -> Bool {
  rows.any(upper => rows.any(lower => upper.interval.low > lower.interval.high))
}

pub fn find(trials: [Trial], rows: [Comparison], tail: Tail) -> Disagreement? {
  claim if tests_are_apart(trials, tail) or variants_are_apart(rows) { result is not none }

  // Variants are only looked at if the tests agree, and nothing else gets a note.
  claim identical(result, find_among_tests(trials, tail) else find_variant_gap(rows))

  find_among_tests(trials, tail) else find_variant_gap(rows)
}

fn find_among_tests(trials: [Trial], tail: Tail) -> Disagreement? {
  claim if tests_are_apart(trials, tail) { result is not none }

  find_spread(trials) else find_test_gap(trials, tail)
}

// Many small tests can drown two clear ones in Cochran's Q, but they can't close a gap.
fn find_test_gap(trials: [Trial], tail: Tail) -> Disagreement? {
  claim (result is not none) == tests_are_apart(trials, tail)

  bars = trials.map(trial => intervals.compare(trial.variants, trial.control, tail))
  (worst, best) = try furthest_apart(bars)
  Disagreement {
    evidence: :test_gap,
    worst: Extreme.of_test(trials[worst]),
    best: Extreme.of_test(trials[best]),
  }
}

// Pooling merges a test's variants, which can hide that they contradict each other.
fn find_variant_gap(rows: [Comparison]) -> Disagreement? {
  claim (result is not none) == variants_are_apart(rows)

  (worst, best) = try furthest_apart(rows.map(row => row.interval))
  Disagreement {
    evidence: :variant_gap,
    worst: Extreme.of_variant(rows[worst]),
    best: Extreme.of_variant(rows[best]),
  }
}

// The positions of the first bar with the lowest upper end and the first with the highest lower
// end, if there's a gap between them.
fn furthest_apart(bars: [Interval]) -> (Int, Int)? {
  worst = try bars.find_min_by(bar => bar.high)
  best = try bars.find_max_by(bar => bar.low)
  if bars[best].low <= bars[worst].high { return none }
  (worst, best)
}

// Cochran's Q test, around the one common difference that fits the trials best.
fn find_spread(trials: [Trial]) -> Disagreement? {
  if trials.size < 2 { return none }

  differences = trials.map(trial => {
    Difference.between(Sample.of(trial.variants), Sample.of(trial.control), 0.025)
  })

  common = best_fit(differences)
  scores = differences.map(difference => score(difference, common))
  p_value = numerics.chi_squared_tail(math.dot(scores, scores), trials.size - 1)
  if p_value >= threshold { return none }

  worst = scores.find_min_by(each_score => each_score) else panic("there are two trials or more")
  best = scores.find_max_by(each_score => each_score) else panic("there are two trials or more")
  Disagreement {
    evidence: :spread(p_value),
    worst: Extreme.of_test(trials[worst]),
    best: Extreme.of_test(trials[best]),
  }
}

fn Extreme.of_test(trial: Trial) -> Extreme {
  estimate = intervals.advantage(trial.variants, trial.control)
  Extreme { test_name: trial.test_name, estimate }
}

fn Extreme.of_variant(row: Comparison) -> Extreme {
  Extreme {
    test_name: row.test_name,
    subject: row.variant.subject,
    estimate: row.interval.estimate,
  }
}

// The common difference with the least sum of squared scores, which is where that sum's slope is 0.
fn best_fit(differences: [Difference]) -> F64 {
  numerics.bisect(-1.0, 1.0, common => {
    pull = math.sum_of(differences, difference => {
      score(difference, common) / standard_error(difference, common)
    })

    pull > 0.0
  })
}

// How many standard errors a difference lies above the common one.
fn score(difference: Difference, common: F64) -> F64 {
  (difference.value - common) / standard_error(difference, common)
}

// This is read off the side of the interval that faces the common difference. The textbook formula
// would give 0 for a test with no clicks, which would then disagree with everything.
fn standard_error(difference: Difference, common: F64) -> F64 {
  // At a difference of exactly -1 or 1, the outer side has no margin, and is never the one to use.
  faces_down = difference.value > common or difference.margin_above == 0.0
  margin = if faces_down { difference.margin_below } else { difference.margin_above }
  margin / errors_per_margin
}
