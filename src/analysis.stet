// Works out everything that the chart says, with one allowance for chance across all of it.
part proofs/analysis

import ./comparing { Comparison, compare_variants, has_own_interval, pairings_in, pairings_of }
import ./disagreement { Disagreement }
import ./experiments { Test, Variant }
import ./intervals { Interval, Tail, Verdict }
import ./pooling { Pool }

// A percentage. The lower limit catches 0.95 written for 95, which would crown nearly anything.
pub type Confidence = Decimal(2) where 50 <= it < 100, "must be at least 50 and below 100"

pub data Idea {
  name: Text,
  comparisons: List<Comparison>,
  pool: Pool,
  interval: Interval,
  disagreement: Disagreement?,
}

pub data Analysis {
  confidence: Confidence,
  interval_count: Int,
  test_count: Int,
  recipients: Int,
  ideas: List<Idea>,
}

// Every bar of an idea, and its diamond, are at this tail.
spec fn has_intervals_at(idea: Idea, tail: Tail) -> Bool {
  idea.interval == pooling.interval_of(idea.pool.trials, tail)
    and every row in idea.comparisons { has_own_interval(row, tail) }
}

spec fn has_verdict(idea: Idea, verdict: Verdict) -> Bool {
  idea.comparisons.any(row => row.interval.verdict() == verdict)
}

pub fn analyze(tests: [Test], confidence: Confidence) -> Analysis {
  require not tests.is_empty()

  // Each idea that a variant tried has one section, and no other idea has any.
  claim result.ideas.all_distinct(idea => idea.name)
  claim every test in tests {
    every variant in test.variants { result.ideas.any(idea => idea.name == variant.idea) }
  }

  claim every idea in result.ideas { not pooling.tests_of(idea.name, tests).is_empty() }

  // A section has a row for each of its idea's variants, beside that variant's own control.
  claim every idea in result.ideas {
    pairings_in(idea.comparisons) == pairings_of(idea.name, tests)
  }

  // Each idea's totals count each of its variants once.
  claim every idea in result.ideas {
    pooling.is_sum_of_variants(idea.pool.variants, idea.name, tests)
  }

  // Each idea's totals count a shared control once.
  claim every idea in result.ideas {
    pooling.is_sum_of_controls(idea.pool.control, pooling.tests_of(idea.name, tests))
  }

  // The adjustment counts every bar and diamond, and every one of them gets it.
  claim result.confidence == confidence
  claim result.interval_count == result.ideas.sum(idea => idea.comparisons.size + 1)
  claim result.interval_count == tests.sum(test => test.variants.size) + result.ideas.size
  claim every idea in result.ideas {
    has_intervals_at(idea, adjusted_tail(confidence, result.interval_count))
  }

  // An idea's diamond and its note come from its own trials and rows.
  claim every idea in result.ideas {
    pooling.are_trials_of(idea.pool.trials, idea.name, tests)
      and identical(
        idea.disagreement,
        disagreement.find(
          idea.pool.trials,
          idea.comparisons,
          adjusted_tail(confidence, result.interval_count),
        ),
      )
  }

  // Two tests that contradict each other always get a note, whatever the idea's other tests say.
  claim every idea in result.ideas {
    if disagreement.tests_are_apart(
      idea.pool.trials,
      adjusted_tail(confidence, result.interval_count),
    ) {
      idea.disagreement is not none
    }
  }

  // So do two variants, in the same test or not.
  claim every idea in result.ideas {
    if disagreement.variants_are_apart(idea.comparisons) { idea.disagreement is not none }
  }

  // A diamond never averages a Winner and a Worse without a note.
  claim every idea in result.ideas {
    if has_verdict(idea, :winner) and has_verdict(idea, :loser) { idea.disagreement is not none }
  }

  idea_names = ideas_in(tests)
  interval_count = tests.sum(test => test.variants.size) + idea_names.size
  tail = adjusted_tail(confidence, interval_count)

  // This is a loop because the claims above can't be proved through `map`.
  var ideas = List<Idea>()
  for name in idea_names { ideas.push(analyze_idea(name, tests, tail)) }

  proof rows_add_up(idea_names, tests)

  Analysis {
    confidence,
    interval_count,
    test_count: tests.size,
    recipients: tests.sum(test => recipients_of(test)),
    ideas,
  }
}

// In the order that the tests first try them.
pub fn ideas_in(tests: [Test]) -> List<Text> {
  claim result.all_distinct(name => name)
  claim every test in tests {
    every variant in test.variants { result.has(variant.idea) }
  }

  claim every name in result {
    tests.any(test => test.variants.any(variant => variant.idea == name))
  }

  Set.of(tests.flat_map(test => test.variants.map(variant => variant.idea))).keys()
}

// Bonferroni's adjustment shares the chance of error among both ends of every interval. It holds
// however the intervals depend on each other, as they do through shared controls and pooling.
pub fn adjusted_tail(confidence: Confidence, interval_count: Int) -> Tail {
  require interval_count >= 2

  // The chances at all the ends add up to what the confidence leaves, apart from float rounding.
  claim (2.0 * F64(interval_count) * result + F64(confidence.units) / 10_000.0 - 1.0).abs() <= 1e-14

  F64((100 - confidence).units) / 10_000.0 / F64(2 * interval_count)
}

fn recipients_of(test: Test) -> Int {
  test.control.counts.recipients + test.variants.sum(variant => variant.group.counts.recipients)
}

fn analyze_idea(name: Str, tests: [Test], tail: Tail) -> Idea {
  claim result.name == name and not pooling.tests_of(name, tests).is_empty()
  claim pairings_in(result.comparisons) == pairings_of(name, tests)
  claim pooling.is_sum_of_variants(result.pool.variants, name, tests)
  claim pooling.is_sum_of_controls(result.pool.control, pooling.tests_of(name, tests))
  claim pooling.are_trials_of(result.pool.trials, name, tests)
  claim has_intervals_at(result, tail)
  claim identical(
    result.disagreement,
    disagreement.find(result.pool.trials, result.comparisons, tail),
  )
  claim if disagreement.tests_are_apart(result.pool.trials, tail) {
    result.disagreement is not none
  }

  claim if disagreement.variants_are_apart(result.comparisons) { result.disagreement is not none }

  pool = Pool.of(tests, name)
  comparisons = compare_variants(name, tests, tail)
  Idea {
    name,
    interval: pooling.interval_of(pool.trials, tail),
    disagreement: disagreement.find(pool.trials, comparisons, tail),
    comparisons,
    pool,
  }
}
