// Works out everything that the chart says, with one allowance for chance across all of it.
import ./counts { Counts }
import ./disagreement { Disagreement }
import ./experiments { Group, Test, Variant }
import ./intervals { Difference, Interval, Sample, Tail }
import ./pooling { Pool }

// A percentage. The lower limit catches 0.95 written for 95, which would crown nearly anything.
pub type Confidence = Decimal(2) where 50 <= it < 100, "must be at least 50 and below 100"

// One variant against its test's control.
pub data Comparison {
  test_name: Text,
  variant: Group,
  control: Group,
  is_control_shared: Bool,
  interval: Interval,
}

pub data Idea {
  name: Text,
  comparisons: List<Comparison>,
  pool: Pool,
  interval: Interval,
  disagreement: Disagreement?,
}

pub data Analysis {
  confidence: Confidence,
  interval_count: Int,
  test_count: Int,
  recipients: Int,
  ideas: List<Idea>,
}

// Each variant that tried an idea, in the file's order, with its own test's name and control.
spec fn pairings_of(idea: Str, tests: [Test]) -> [(Text, Group, Group)] {
  tests.flat_map(test => pairings_among(idea, test, test.variants))
}

spec fn pairings_among(idea: Str, test: Test, variants: [Variant]) -> [(Text, Group, Group)] {
  with_idea = variants.filter(variant => variant.idea == idea)
  with_idea.map(variant => (test.name, variant.group, test.control))
}

spec fn pairings_in(rows: [Comparison]) -> [(Text, Group, Group)] {
  rows.map(row => (row.test_name, row.variant, row.control))
}

pub fn analyze(tests: [Test], confidence: Confidence) -> Analysis {
  require not tests.is_empty()

  // Each idea that a variant tried has one section, and no other idea has any.
  claim result.ideas.all_distinct(idea => idea.name)
  claim every test in tests {
    every variant in test.variants { result.ideas.any(idea => idea.name == variant.idea) }
  }

  claim every idea in result.ideas { not pooling.tests_of(idea.name, tests).is_empty() }

  // A section has a row for each of its idea's variants, beside that variant's own control.
  claim every idea in result.ideas {
    pairings_in(idea.comparisons) == pairings_of(idea.name, tests)
  }

  // Each idea's totals count each of its variants once.
  claim every idea in result.ideas {
    pooling.is_sum_of_variants(idea.pool.variants, idea.name, tests)
  }

  // Each idea's totals count a shared control once.
  claim every idea in result.ideas {
    pooling.is_sum_of_controls(idea.pool.control, pooling.tests_of(idea.name, tests))
  }

  idea_names = ideas_in(tests)
  interval_count = tests.sum(test => test.variants.size) + idea_names.size
  tail = adjusted_tail(confidence, interval_count)
  Analysis {
    confidence,
    interval_count,
    test_count: tests.size,
    recipients: tests.sum(test => recipients_of(test)),
    ideas: idea_names.map(name => analyze_idea(name, tests, tail)),
  }
}

// In the order that the tests first try them.
fn ideas_in(tests: [Test]) -> List<Text> {
  claim result.all_distinct(name => name)
  claim every test in tests {
    every variant in test.variants { result.has(variant.idea) }
  }

  claim every name in result {
    tests.any(test => test.variants.any(variant => variant.idea == name))
  }

  Set.of(tests.flat_map(test => test.variants.map(variant => variant.idea))).keys()
}

// Bonferroni's adjustment shares the chance of error among both ends of every interval. It holds
// however the intervals depend on each other, as they do through shared controls and pooling.
fn adjusted_tail(confidence: Confidence, interval_count: Int) -> Tail {
  F64((100 - confidence).units) / 10_000.0 / F64(2 * interval_count)
}

fn recipients_of(test: Test) -> Int {
  test.control.counts.recipients + test.variants.sum(variant => variant.group.counts.recipients)
}

fn analyze_idea(name: Str, tests: [Test], tail: Tail) -> Idea {
  claim result.name == name and not pooling.tests_of(name, tests).is_empty()
  claim pairings_in(result.comparisons) == pairings_of(name, tests)
  claim pooling.is_sum_of_variants(result.pool.variants, name, tests)
  claim pooling.is_sum_of_controls(result.pool.control, pooling.tests_of(name, tests))

  pool = Pool.of(tests, name)
  Idea {
    name,
    comparisons: compare_variants(name, tests, tail),
    interval: pool.difference(tail).interval(),
    disagreement: disagreement.find(pool.trials),
    pool,
  }
}

fn compare_variants(idea: Str, tests: [Test], tail: Tail) -> List<Comparison> {
  claim pairings_in(result) == pairings_of(idea, tests)

  var comparisons = List<Comparison>()
  for done, test in tests {
    invariant pairings_in(comparisons) == pairings_of(idea, tests[..done])

    control = Sample.of(test.control.counts)
    for at, variant in test.variants {
      invariant pairings_in(comparisons)
        == pairings_of(idea, tests[..done]) + pairings_among(idea, test, test.variants[..at])

      if variant.idea != idea { continue }
      comparisons.push(Comparison {
        test_name: test.name,
        variant: variant.group,
        control: test.control,
        is_control_shared: test.variants.size > 1,
        interval: Difference.between(Sample.of(variant.group.counts), control, tail).interval(),
      })
    }
  }

  comparisons
}
