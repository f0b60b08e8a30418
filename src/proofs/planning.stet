// Lemmas that a forecast is what the analysis gives, once the planned tests are in the file.
part of planning

// A test of the idea with one variant, whose two groups both have these counts.
spec fn is_planned(test: Test, idea: Str, each_group: Counts) -> Bool {
  test.control.counts == each_group
    and test.variants.size == 1
    and test.variants[0].idea == idea
    and test.variants[0].group.counts == each_group
}

// `idea` and `later` are one idea's sections, before and after the planned tests are added.
pub proof fn forecast_comes_true(
  tests: [Test],
  planned: [Test],
  extended: [Test],
  confidence: Confidence,
  before: Analysis,
  after: Analysis,
  idea: Idea,
  later: Idea,
  group: Int,
) {
  require not tests.is_empty() and extended == tests + planned
  require identical(before, analyze(tests, confidence))
  require identical(after, analyze(extended, confidence))
  require before.ideas.any(one => identical(one, idea))
  require after.ideas.any(one => identical(one, later)) and later.name == idea.name
  require every test in planned {
    is_planned(test, idea.name, planned_counts(idea.pool, group))
  }

  claim if forecast(before, idea, group, planned.size) returns interval {
    later.interval == interval
  }

  each_group = planned_counts(idea.pool, group)
  no_idea_is_added(tests, planned, idea, before.ideas, after.ideas)
  prove planned.sum(test => test.variants.size) == planned.size
  prove after.interval_count == before.interval_count + planned.size
  trials_are_appended(tests, planned, idea.name, each_group, idea.pool.trials, later.pool.trials)
  pooling.names_are_ignored(
    later.pool.trials,
    with_planned(idea.pool, group, planned.size),
    adjusted_tail(confidence, after.interval_count),
  )
}

proof fn trials_are_appended(
  tests: [Test],
  planned: [Test],
  idea: Str,
  each_group: Counts,
  before: [Trial],
  after: [Trial],
) {
  require every test in planned { is_planned(test, idea, each_group) }
  require pooling.are_trials_of(before, idea, tests)
  require pooling.are_trials_of(after, idea, tests + planned)
  claim after.size == before.size + planned.size
  claim every at, trial in before {
    after[at].variants == trial.variants and after[at].control == trial.control
  }

  claim every at in before.size..after.size {
    after[at].variants == each_group and after[at].control == each_group
  }

  prove pooling.tests_of(idea, planned) == planned
}

spec fn are_ideas_of(ideas: [Idea], tests: [Test]) -> Bool {
  ideas.all_distinct(idea => idea.name)
    and (every idea in ideas { not pooling.tests_of(idea.name, tests).is_empty() })
    and every test in tests {
      every variant in test.variants { ideas.any(idea => idea.name == variant.idea) }
    }
}

// More tests of one idea add no diamond, so each of them is just one more comparison.
proof fn no_idea_is_added(
  tests: [Test],
  planned: [Test],
  idea: Idea,
  before: [Idea],
  after: [Idea],
) {
  require are_ideas_of(before, tests) and are_ideas_of(after, tests + planned)
  require before.any(one => one.name == idea.name)
  require every test in planned {
    every variant in test.variants { variant.idea == idea.name }
  }

  claim before.size == after.size

  pigeonhole(before, one => one.name, after.map(one => one.name))
  pigeonhole(after, one => one.name, before.map(one => one.name))
}
