// Pools the repeated tests of one idea.
import math
import ./copied_controls
import ./counts { Counts, max_recipients }
import ./experiments { Test, Variant }
import ./intervals { Difference, Interval, Points, Sample, Tail }
import ./numerics

// One test's evidence on one idea. Its variants with that idea are merged into one group, so the
// control that they share appears once, and trials are independent of each other.
pub data Trial { test_name: Text, variants: Counts, control: Counts }

pub data Pool { trials: List<Trial>, variants: Counts, control: Counts }

pub spec fn tests_of(idea: Str, tests: [Test]) -> [Test] {
  tests.filter(test => test.variants.any(variant => variant.idea == idea))
}

pub spec fn is_sum_of_controls(total: Counts, tests: [Test]) -> Bool {
  total.recipients == tests.sum(test => test.control.counts.recipients)
    and total.clicks == tests.sum(test => test.control.counts.clicks)
}

// In a file that was accepted, the controls that an idea's total adds up are all different.
pub proof fn pooled_controls_differ(idea: Str, tests: [Test]) {
  require not copied_controls.has_copied_control(tests)
  claim tests_of(idea, tests).all_distinct(test => test.control)
}

pub spec fn variants_of(idea: Str, test: Test) -> [Variant] {
  test.variants.filter(variant => variant.idea == idea)
}

pub spec fn is_sum_of_variants(total: Counts, idea: Str, tests: [Test]) -> Bool {
  total.recipients == tests.sum(test => variant_recipients(idea, test))
    and total.clicks == tests.sum(test => variant_clicks(idea, test))
}

spec fn variant_recipients(idea: Str, test: Test) -> Int {
  variants_of(idea, test).sum(variant => variant.group.counts.recipients)
}

spec fn variant_clicks(idea: Str, test: Test) -> Int {
  variants_of(idea, test).sum(variant => variant.group.counts.clicks)
}

// A trial has its test's control, and the total of the variants there that tried the idea.
pub spec fn is_trial_of(trial: Trial, idea: Str, test: Test) -> Bool {
  trial.test_name == test.name
    and trial.control == test.control.counts
    and trial.variants.recipients == variant_recipients(idea, test)
    and trial.variants.clicks == variant_clicks(idea, test)
}

pub spec fn are_trials_of(trials: [Trial], idea: Str, tests: [Test]) -> Bool {
  tried = tests_of(idea, tests)
  trials.size == tried.size and every at, trial in trials { is_trial_of(trial, idea, tried[at]) }
}

pub fn Pool.of(tests: [Test], idea: Str) -> Pool {
  require tests.any(test => test.variants.any(variant => variant.idea == idea))

  // Each test of the idea gives its control once, however many of its variants had that idea.
  claim is_sum_of_controls(result.control, tests_of(idea, tests))

  // Each of the idea's variants counts once.
  claim is_sum_of_variants(result.variants, idea, tests)

  // The trials have each of those controls and variants once too.
  claim are_trials_of(result.trials, idea, tests)

  // The totals never show more control recipients than the team really had.
  claim result.control.recipients <= tests.sum(test => test.control.counts.recipients)

  tried = tests.filter(test => test.variants.any(variant => variant.idea == idea))
  trials = tried.map(test => Trial.of(test, idea))
  proof other_tests_add_nothing(idea, tests)
  prove trials.sum(trial => trial.variants.recipients)
    == tried.sum(test => variant_recipients(idea, test))
  prove trials.sum(trial => trial.variants.clicks) == tried.sum(test => variant_clicks(idea, test))
  Pool {
    variants: counts.total(trials.map(trial => trial.variants)),
    control: counts.total(tried.map(test => test.control.counts)),
    trials,
  }
}

proof fn other_tests_add_nothing(idea: Str, tests: [Test]) {
  claim tests_of(idea, tests).sum(test => variant_recipients(idea, test))
    == tests.sum(test => variant_recipients(idea, test))
  claim tests_of(idea, tests).sum(test => variant_clicks(idea, test))
    == tests.sum(test => variant_clicks(idea, test))
}

fn Trial.of(test: Test, idea: Str) -> Trial {
  claim is_trial_of(result, idea, test)

  with_idea = test.variants.filter(variant => variant.idea == idea)
  Trial {
    test_name: test.name,
    variants: counts.total(with_idea.map(variant => variant.group.counts)),
    control: test.control.counts,
  }
}

// Mantel and Haenszel's weight. It ignores clicks, so a test with none counts like any other.
fn Trial.weight(self) -> F64 {
  claim 0.4 <= result <= 1e12

  1.0 / (1.0 / F64(@variants.recipients) + 1.0 / F64(@control.recipients))
}

// All that the average needs of a trial. It has no name, which `names_are_ignored` relies on.
data WeightedTrial { variants: Counts, control: Counts, weight: F64 }

type Side = variants | control

fn Trial.weighted(self) -> WeightedTrial {
  WeightedTrial { variants: @variants, control: @control, weight: @weight() }
}

fn WeightedTrial.group(self, side: Side) -> Counts {
  match side {
    :variants => @variants
    :control => @control
  }
}

// A weighted average of the trials' own differences. Subtracting the totals' rates would instead
// credit an idea for having been sent to more people in a good week (Simpson's paradox).
pub fn interval_of(trials: [Trial], tail: Tail) -> Interval {
  require not trials.is_empty()
  claim never panics except [numerics.beta_fraction, intervals.check_inside, round_average]

  // An idea that was tried once is printed just as its test is.
  if trials is [only] { return intervals.compare(only.variants, only.control, tail) }

  weighted = trials.map(trial => trial.weighted())
  variants = weighted_sample(weighted, :variants)
  control = weighted_sample(weighted, :control)
  Difference.between(variants, control, tail).interval(average_advantage(weighted))
}

// This works out the same two rates as `weighted_sample`, but by exact sums, and both ways have to
// stay. The error of its running totals grows with the number of trials, until a tie rounds the
// wrong way. And with exact sums there, the last bits of a rate could move a diamond's end by 0.01.
fn average_advantage(trials: [WeightedTrial]) -> Points {
  total_weight = math.exact_sum(trials.map(trial => trial.weight))
  variants = math.exact_sum(trials.map(trial => trial.weight * trial.variants.rate()))
  control = math.exact_sum(trials.map(trial => trial.weight * trial.control.rate()))
  round_average(100.0 * (variants / total_weight - control / total_weight))
}

// In points. This is far above an average's error, and below the billionth that may count as a tie.
const tie_tolerance = 1e-10

fn round_average(points: F64) -> Points {
  outward = if points < 0.0 { points - tie_tolerance } else { points + tie_tolerance }
  Points.from_float(outward, :half_up) else panic("rates differ by at most 1")
}

// One side's weighted rate, with the size of a single group that would be as precise (Korn and
// Graubard). It's the smaller of the size that the weights give, and the size that the clicks' own
// variance gives.
fn weighted_sample(trials: [WeightedTrial], side: Side) -> Sample {
  require not trials.is_empty()
  proved require every trial in trials { 0.4 <= trial.weight <= 1e12 }

  // The result is always a valid Sample, which is what gives a diamond its width.
  claim never panics

  var total_weight = 0.0, weighted_rates = 0.0, spread = 0.0, variance = 0.0
  var heaviest_click = 0.0
  for at, trial in trials {
    invariant 0.0 <= weighted_rates <= total_weight
    invariant total_weight <= F64(at) * 2e12 and (at == 0 or total_weight >= 0.3)
    invariant 0.0 <= spread <= F64(at) * 2e24 and (at == 0 or spread >= 1e-13)
    invariant 0.0 <= variance <= F64(at) * 2e24
    invariant 0.0 <= heaviest_click <= 1.1e12 and (at == 0 or heaviest_click >= 1e-13)

    group = trial.group(side)
    weight = trial.weight
    share = weight * weight / F64(group.recipients)
    prove 1e-13 <= share <= 1.1e24 and 0.0 <= group.rate() <= 1.0
    prove 0.0 <= 1.0 - group.rate() <= 1.0
    prove 0.0 <= share * group.rate() <= 1.2e24
    prove 0.0 <= share * group.rate() * (1.0 - group.rate()) <= 1.3e24
    total_weight += weight
    weighted_rates += weight * group.rate()
    spread += share
    variance += share * group.rate() * (1.0 - group.rate())
    heaviest_click = max(heaviest_click, weight / F64(group.recipients))
  }

  rate = weighted_rates / total_weight
  prove 0.0 <= rate <= 1.0
  prove 0.3 <= total_weight <= 1e30 and 1e-13 <= spread <= 1e42
  size_by_weights = total_weight / spread * total_weight

  // A small group that happened to get no clicks shows no variance, however much it weighs. So, as
  // Fay and Feuer do, this allows for one more click, in the group where a click weighs most.
  weighted_clicks = weighted_rates * (1.0 - rate) + heaviest_click
  click_variance = variance + heaviest_click * heaviest_click
  prove 0.0 <= weighted_clicks <= 1e31
  prove 1e-27 <= click_variance <= 1e43
  size_by_clicks = weighted_clicks / click_variance * total_weight
  prove 0.0 <= size_by_clicks and 0.0 <= size_by_weights

  // Only rounding could make the groups worth more recipients than a file can have.
  Sample { rate, size: min(min(size_by_weights, size_by_clicks), F64(max_recipients)) }
}

// Trials with the same counts pool alike, whatever their tests are called.
pub proof fn names_are_ignored(first: [Trial], second: [Trial], tail: Tail) {
  require first.size == second.size and not first.is_empty()
  require every at, trial in first {
    trial.variants == second[at].variants and trial.control == second[at].control
  }

  claim if interval_of(first, tail) returns one {
    if interval_of(second, tail) returns other { one == other }
  }

  prove identical(first.map(trial => trial.weighted()), second.map(trial => trial.weighted()))
}
