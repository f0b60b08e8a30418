// Finds out whether an idea's tests differ by more than chance would explain.
import math
import ./intervals { Difference, Points, Sample }
import ./numerics
import ./pooling { Trial }

// A note is a warning and not a finding, so its threshold isn't adjusted for the number of ideas.
const threshold = 0.05

// A 95% interval reaches this many standard errors to each side.
const errors_per_margin = 1.959964

pub data Extreme { test_name: Text, estimate: Points }

// The extremes are the tests that pull hardest each way, and not merely the noisiest.
pub data Disagreement { p_value: F64, worst: Extreme, best: Extreme }

// Cochran's Q test, around the one common difference that fits the trials best.
pub fn find(trials: [Trial]) -> Disagreement? {
  if trials.size < 2 { return none }

  differences = trials.map(trial => {
    Difference.between(Sample.of(trial.variants), Sample.of(trial.control), 0.025)
  })

  common = best_fit(differences)
  scores = differences.map(difference => score(difference, common))
  p_value = numerics.chi_squared_tail(math.dot(scores, scores), trials.size - 1)
  if p_value >= threshold { return none }

  worst = scores.find_min_by(each_score => each_score) else panic("there are two trials or more")
  best = scores.find_max_by(each_score => each_score) else panic("there are two trials or more")
  Disagreement {
    p_value,
    worst: Extreme.of(trials[worst], differences[worst]),
    best: Extreme.of(trials[best], differences[best]),
  }
}

fn Extreme.of(trial: Trial, difference: Difference) -> Extreme {
  Extreme { test_name: trial.test_name, estimate: difference.interval().estimate }
}

// The common difference with the least sum of squared scores, which is where that sum's slope is 0.
fn best_fit(differences: [Difference]) -> F64 {
  numerics.bisect(-1.0, 1.0, common => {
    pull = math.sum_of(differences, difference => {
      score(difference, common) / standard_error(difference, common)
    })

    pull > 0.0
  })
}

// How many standard errors a difference lies above the common one.
fn score(difference: Difference, common: F64) -> F64 {
  (difference.value - common) / standard_error(difference, common)
}

// This is read off the side of the interval that faces the common difference. The textbook formula
// would give 0 for a test with no clicks, which would then disagree with everything.
fn standard_error(difference: Difference, common: F64) -> F64 {
  // At a difference of exactly -1 or 1, the outer side has no margin, and is never the one to use.
  faces_down = difference.value > common or difference.margin_above == 0.0
  margin = if faces_down { difference.margin_below } else { difference.margin_above }
  margin / errors_per_margin
}
