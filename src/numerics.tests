test "bisect finds a square root" {
  expect bisect(0.0, 2.0, x => x * x < 2.0).is_near(2.0.sqrt(), 1e-15)
}

// Adds up the binomial distribution, term by term.
fn chance_of_at_least(successes: Int, tries: Int, chance: F64) -> F64 {
  var total = 0.0, ways = 1.0
  for k in 0..=tries {
    if k >= successes {
      total += ways * chance.powi(k) * (1.0 - chance).powi(tries - k)
    }

    ways *= F64(tries - k) / F64(k + 1)
  }

  total
}

test "the beta distribution matches the binomial's tail" {
  for tries in [1, 2, 7, 60] {
    for successes in 1..=tries {
      for chance in [0.0, 0.001, 0.03, 0.5, 0.9, 1.0] {
        expected = chance_of_at_least(successes, tries, chance)
        actual = beta_cdf(chance, F64(successes), F64(tries - successes + 1))
        expect (actual - expected).abs() <= 1e-9 * expected
      }
    }
  }
}

test "the beta distribution is right where its fraction's first denominator rounds to zero" {
  tries = 268_435_455.0
  x = 1.0 - 2.0 / (tries + 1.0)
  expect beta_cdf(x, tries, 1.0).is_near(x.pow(tries), 1e-5)
}

test "the beta distribution takes fractions" {
  // Beta(1/2, 1/2) is the arcsine distribution.
  expect beta_cdf(0.25, 0.5, 0.5).is_near(1.0 / 3.0, 1e-9)
}

test "the chi-squared tail matches the published 5% points" {
  (degrees, point) = each((1, 3.841), (2, 5.991), (5, 11.070), (10, 18.307), (1000, 1074.679))
  expect chi_squared_tail(point, degrees).is_near(0.05, 0.0001)
  expect chi_squared_tail(0.0, degrees) == 1.0
  expect chi_squared_tail(1e12, degrees) == 0.0
}
