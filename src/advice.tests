import ./analysis { analyze }
import ./counts { Counts }
import ./planning { Gain }
import ./samples { out_of, sample_test }
import ./intervals

// Each variant is in a test of its own, against a control with 4% of as many recipients.
fn results_of(variants: [Counts]) -> Analysis {
  tests = variants.map(variant => {
    sample_test("T", out_of(variant.recipients / 25, variant.recipients), [("Q", variant)])
  })

  analyze(tests, 95)
}

fn advice_at(results: Analysis, worth: Gain) -> Advice {
  advise(results, results.ideas[0], Goal { worth, group: 10_000 })
}

test "an idea that helps is dropped only once its upper end is below the gain" {
  results = results_of([out_of(8600, 200_000)])
  high = results.ideas[0].interval.high
  expect results.ideas[0].interval.low > 0
  expect advice_at(results, high) == :adopt and advice_at(results, high + 0.01) == :drop
}

test "an idea whose lower end is zero isn't adopted" {
  (clicks, low, is_adopted): (Int, intervals.Points, Bool) =
    each((8290, 0, false), (8310, 0.01, true))
  results = results_of([out_of(clicks, 200_000)])
  expect results.ideas[0].interval.low == low
  expect (advice_at(results, 0.1) == :adopt) == is_adopted
}

test "despite a note, an idea is dropped if no variant reaches the gain" {
  results = results_of([out_of(2000, 40_000), out_of(1000, 40_000)])
  expect results.ideas[0].comparisons[0].interval.estimate == 1
  expect advice_at(results, 1) == :look_closer(:disagreement) and advice_at(results, 1.01) == :drop
}

test "despite a note, an idea is adopted if every variant is ahead" {
  (clicks, advice): (Int, Advice) =
    each((1604, :adopt), (1601, :look_closer(:disagreement)), (1500, :look_closer(:disagreement)))
  results = results_of([out_of(2800, 40_000), out_of(clicks, 40_000)])
  expect results.ideas[0].disagreement is not none
  expect advice_at(results, 1) == advice
}

test "a note doesn't turn a drop into an adoption" {
  results = results_of([out_of(2800, 40_000), out_of(1700, 40_000)])
  expect advice_at(results, 1) == :adopt
  expect advice_at(results, 2.5) == :look_closer(:disagreement)
}

test "a note about variants of one test counts too, and rules out a plan" {
  variants = [("Q", out_of(160, 2000)), ("Q", out_of(50, 2000))]
  results = analyze([sample_test("T", out_of(100, 2000), variants)], 95)
  expect advice_at(results, each(0.01, 1, 3)) == :look_closer(:disagreement)
}

test "with no note, a Winner stops a drop only if it reaches the gain" {
  results = results_of(List.filled(8, out_of(40, 1000)) + [out_of(78, 1000)])
  winner = results.ideas[0].comparisons[8].interval
  expect results.ideas[0].disagreement is none and winner.low > 0 and winner.estimate == 3.8
  expect advice_at(results, 3.8) == :look_closer(:clear_variant)
    and advice_at(results, 3.81) == :drop

  // While the diamond holds both zero and the gain, there's still a plan.
  expect advice_at(results, 1) is :test_more(_)
}

test "with no note, a Worse stops an adoption, but not a drop" {
  results = results_of(List.filled(20, out_of(49, 1000)) + [out_of(15, 1000)])
  idea = results.ideas[0]
  expect idea.disagreement is none and idea.comparisons[20].interval.high < 0
  expect advice_at(results, 1) == :look_closer(:clear_variant) and advice_at(results, 2) == :drop
}

test "with no note, an unclear variant stops neither" {
  results = results_of([out_of(2400, 50_000), out_of(3, 100), out_of(9, 100)])
  expect results.ideas[0].disagreement is none
  expect advice_at(results, 0.5) == :adopt and advice_at(results, 2) == :drop
}
