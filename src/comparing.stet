// Sets each of an idea's variants against its own test's control.
import ./experiments { Group, Test, Variant }
import ./intervals { Interval, Tail }

// One variant against its test's control.
pub data Comparison {
  test_name: Text,
  variant: Group,
  control: Group,
  is_control_shared: Bool,
  interval: Interval,
}

// Each variant that tried an idea, in the file's order, with its own test's name and control.
pub spec fn pairings_of(idea: Str, tests: [Test]) -> [(Text, Group, Group)] {
  tests.flat_map(test => pairings_among(idea, test, test.variants))
}

spec fn pairings_among(idea: Str, test: Test, variants: [Variant]) -> [(Text, Group, Group)] {
  with_idea = variants.filter(variant => variant.idea == idea)
  with_idea.map(variant => (test.name, variant.group, test.control))
}

pub spec fn pairings_in(rows: [Comparison]) -> [(Text, Group, Group)] {
  rows.map(row => (row.test_name, row.variant, row.control))
}

// A row's bar is its own variant against its own control, at this tail.
pub spec fn has_own_interval(row: Comparison, tail: Tail) -> Bool {
  row.interval == intervals.compare(row.variant.counts, row.control.counts, tail)
}

pub fn compare_variants(idea: Str, tests: [Test], tail: Tail) -> List<Comparison> {
  claim pairings_in(result) == pairings_of(idea, tests)
  claim every row in result { has_own_interval(row, tail) }

  var comparisons = List<Comparison>()
  for done, test in tests {
    // The rows so far are those of the earlier tests.
    invariant pairings_in(comparisons) == pairings_of(idea, tests[..done])

    for at, variant in test.variants {
      invariant pairings_in(comparisons)
        == pairings_of(idea, tests[..done]) + pairings_among(idea, test, test.variants[..at])

      if variant.idea != idea { continue }
      comparisons.push(Comparison {
        test_name: test.name,
        variant: variant.group,
        control: test.control,
        is_control_shared: test.variants.size > 1,
        interval: intervals.compare(variant.group.counts, test.control.counts, tail),
      })
    }
  }

  comparisons
}
