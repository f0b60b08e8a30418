// Works out how many further tests would settle an idea.
part proofs/planning

import ./analysis { Analysis, Confidence, Idea, adjusted_tail, analyze }
import ./counts { Counts, max_recipients }
import ./experiments { Test }
import ./intervals { Interval, Points }
import ./pooling { Pool, Trial }

pub const max_tests = 100

pub type Gain = Points where 0.01 <= it <= 100, "must be from 0.01 to 100"

// The smallest gain that's worth having, and the recipients in each group of a future test.
pub data Goal { worth: Gain, group: Int } where 1 <= group <= max_recipients

// A plan is limited to `max_tests`, and by the recipients that a file may have.
pub type Limit = tests | recipients

// The median size of the tests' controls, or the lower of the two in the middle.
pub fn median_control(tests: [Test]) -> Int {
  require not tests.is_empty()

  sizes = tests.map(test => test.control.counts.recipients).sorted()
  sizes[(sizes.size - 1) / 2]
}

spec fn is_allowed(analysis: Analysis, group: Int, added: Int) -> Bool {
  1 <= added <= 100 and analysis.recipients + 2 * group * added <= 1_000_000_000_000
}

spec fn width(interval: Interval) -> Points { interval.high - interval.low }

// The fewest further tests that would make the idea's interval narrower than the worthwhile gain.
pub fn fewest_tests(analysis: Analysis, idea: Idea, goal: Goal) -> Int? {
  claim if result is some(tests) {
    is_allowed(analysis, goal.group, tests)
      and width(forecast(analysis, idea, goal.group, tests)) < goal.worth
  }

  // No fewer would do, and if there's no plan, then no number that's allowed would.
  claim every fewer in 1..(result else 101) {
    if is_allowed(analysis, goal.group, fewer) {
      width(forecast(analysis, idea, goal.group, fewer)) >= goal.worth
    }
  }

  // A test can widen the interval, since it's one more comparison and shifts the pooled rate. So a
  // binary search could miss the fewest.
  for added in 1..=longest_plan(analysis, goal.group) {
    interval = forecast(analysis, idea, goal.group, added)
    if interval.high - interval.low < goal.worth { return added }
  }

  none
}

// The most tests that a plan may have, without taking the file past its limit on recipients.
fn longest_plan(analysis: Analysis, group: Int) -> Int {
  min(max_tests, (max_recipients - analysis.recipients) / (2 * group))
}

// Which limit ends the search for a plan.
pub fn tighter_limit(analysis: Analysis, group: Int) -> Limit {
  if longest_plan(analysis, group) < max_tests { :recipients } else { :tests }
}

// The idea's interval if the file had this many more of its tests, each with one variant.
fn forecast(analysis: Analysis, idea: Idea, group: Int, added: Int) -> Interval {
  tail = adjusted_tail(analysis.confidence, analysis.interval_count + added)
  pooling.interval_of(with_planned(idea.pool, group, added), tail)
}

fn with_planned(pool: Pool, group: Int, added: Int) -> List<Trial> {
  each_group = planned_counts(pool, group)
  trial = Trial { test_name: "Planned", variants: each_group, control: each_group }
  pool.trials + List.filled(added, trial)
}

// A group that clicks at the rate of both totals together, rounded up to a whole click.
fn planned_counts(pool: Pool, group: Int) -> Counts {
  spec clicked = pool.variants.clicks + pool.control.clicks
  spec sent = pool.variants.recipients + pool.control.recipients
  claim result.recipients == group
  claim (result.clicks - 1) * sent < group * clicked <= result.clicks * sent

  both = counts.total([pool.variants, pool.control])
  clicks = group.mul_div(both.clicks, both.recipients, :ceiling)
    else panic("a group has no more clicks than recipients")
  Counts { clicks, recipients: group }
}
