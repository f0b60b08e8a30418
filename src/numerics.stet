// The numerical methods behind the statistics.

// Finds where `is_below` turns from true to false, between `low` and `high`.
pub fn bisect(low: F64, high: F64, is_below: fn(F64) -> Bool) -> F64 {
  // Whatever `is_below` says, a search among rates gives a rate, with some room for rounding.
  spec is_among_rates = 0.0 <= low <= high <= 1.0
  claim if is_among_rates { 0.0 <= result <= 1.001 }

  var from = low, to = high
  for step in 0..60 {  // That's more halvings than a float has bits of precision.
    spec most = 1.0 + F64(step) * 1e-14

    invariant if is_among_rates { 0.0 <= from <= most and 0.0 <= to <= most }

    middle = (from + to) / 2.0
    if is_below(middle) { from = middle } else { to = middle }
  }

  from
}

// The chance that a Beta(a, b) variable is at most x. For whole numbers, that's also the chance of
// at least a successes in a + b - 1 tries, when each succeeds with probability x.
pub fn beta_cdf(x: F64, a: F64, b: F64) -> F64 {
  if x <= 0.0 { return 0.0 }
  if x >= 1.0 { return 1.0 }

  ln_beta = a.ln_gamma() + b.ln_gamma() - (a + b).ln_gamma()
  scale = (a * x.ln() + b * (-x).log1p() - ln_beta).exp()

  // The fraction only converges quickly on the low side, so the high side is mirrored.
  if x < (a + 1.0) / (a + b + 2.0) {
    scale * beta_fraction(x, a, b) / a
  } else {
    1.0 - scale * beta_fraction(1.0 - x, b, a) / b
  }
}

// The incomplete beta function's continued fraction (DLMF 8.17.22), by Lentz's method.
fn beta_fraction(x: F64, a: F64, b: F64) -> F64 {
  var c = 1.0, d = 1.0 / nonzero(1.0 - (a + b) * x / (a + 1.0))
  var value = d
  for step in 1..1_000_000 {
    m = F64(step)
    even_term = m * (b - m) * x / ((a + 2.0 * m - 1.0) * (a + 2.0 * m))
    odd_term = -(a + m) * (a + b + m) * x / ((a + 2.0 * m) * (a + 2.0 * m + 1.0))
    before = value
    for term in [even_term, odd_term] {
      d = 1.0 / nonzero(1.0 + term * d)
      c = nonzero(1.0 + term / c)
      value *= c * d
    }

    if (value / before - 1.0).abs() < 1e-10 { return value }
  }

  panic("the beta fraction converges in thousands of steps, even for a trillion recipients")
}

// A denominator can round to exactly 0. Lentz's method puts a tiny number in its place, whose
// effect the next term cancels.
fn nonzero(denominator: F64) -> F64 {
  if denominator == 0.0 { 1e-100 } else { denominator }
}

// The chance that a chi-squared variable is above x, by the finite series for whole degrees of
// freedom. The terms are worked out in logarithms, since their parts overflow for many degrees.
pub fn chi_squared_tail(x: F64, degrees: Int) -> F64 {
  require degrees >= 1

  if x <= 0.0 { return 1.0 }
  half = x / 2.0
  var chance = if degrees % 2 == 1 { half.sqrt().erfc() } else { 0.0 }
  for doubled_power in (degrees % 2)..degrees by 2 {
    power = F64(doubled_power) / 2.0
    chance += (power * half.ln() - half - (power + 1.0).ln_gamma()).exp()
  }

  chance
}
