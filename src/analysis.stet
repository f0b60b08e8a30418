// Works out everything that the chart says, with one allowance for chance across all of it.
import ./counts { Counts }
import ./disagreement { Disagreement }
import ./experiments { Group, Test }
import ./intervals { Difference, Interval, Sample, Tail }
import ./pooling { Pool }

// A percentage. The lower limit catches 0.95 written for 95, which would crown nearly anything.
pub type Confidence = Decimal(2) where 50 <= it < 100, "must be at least 50 and below 100"

// One variant against its test's control.
pub data Comparison {
  test_name: Text,
  variant: Group,
  control: Group,
  is_control_shared: Bool,
  interval: Interval,
}

pub data Idea {
  name: Text,
  comparisons: List<Comparison>,
  pool: Pool,
  interval: Interval,
  disagreement: Disagreement?,
}

pub data Analysis {
  confidence: Confidence,
  interval_count: Int,
  test_count: Int,
  recipients: Int,
  ideas: List<Idea>,
}

pub fn analyze(tests: [Test], confidence: Confidence) -> Analysis {
  require not tests.is_empty()

  // Each idea's totals count a shared control once.
  claim every idea in result.ideas {
    pooling.is_sum_of_controls(idea.pool.control, pooling.tests_of(idea.name, tests))
  }

  idea_names = Set.of(tests.flat_map(test => test.variants.map(variant => variant.idea))).keys()
  interval_count = tests.sum(test => test.variants.size) + idea_names.size
  tail = adjusted_tail(confidence, interval_count)
  Analysis {
    confidence,
    interval_count,
    test_count: tests.size,
    recipients: tests.sum(test => recipients_of(test)),
    ideas: idea_names.map(name => analyze_idea(name, tests, tail)),
  }
}

// Bonferroni's adjustment shares the chance of error among both ends of every interval. It holds
// however the intervals depend on each other, as they do through shared controls and pooling.
fn adjusted_tail(confidence: Confidence, interval_count: Int) -> Tail {
  F64((100 - confidence).units) / 10_000.0 / F64(2 * interval_count)
}

fn recipients_of(test: Test) -> Int {
  test.control.counts.recipients + test.variants.sum(variant => variant.group.counts.recipients)
}

fn analyze_idea(name: Str, tests: [Test], tail: Tail) -> Idea {
  pool = Pool.of(tests, name)
  Idea {
    name,
    comparisons: compare_variants(name, tests, tail),
    interval: pool.difference(tail).interval(),
    disagreement: disagreement.find(pool.trials),
    pool,
  }
}

fn compare_variants(idea: Str, tests: [Test], tail: Tail) -> List<Comparison> {
  var comparisons = List<Comparison>()
  for test in tests {
    control = Sample.of(test.control.counts)
    for variant in test.variants {
      if variant.idea != idea { continue }
      comparisons.push(Comparison {
        test_name: test.name,
        variant: variant.group,
        control: test.control,
        is_control_shared: test.variants.size > 1,
        interval: Difference.between(Sample.of(variant.group.counts), control, tail).interval(),
      })
    }
  }

  comparisons
}
