import random
import ./counts { Counts }
import ./samples { out_of, send }

fn trial(test_name: Str, variants: Counts, control: Counts) -> Trial {
  Trial { test_name, variants, control }
}

// As on a chart of four tests of one idea, at 95% confidence.
const tail = 0.005

fn p_value_of(found: Disagreement) -> F64 {
  :spread(p_value) = found.evidence else panic("Cochran's Q should have found it")
  p_value
}

test "opposite results disagree, and a wilder but tiny test isn't blamed" {
  trials = [
    trial("Tiny", out_of(1, 4), out_of(0, 4)),
    trial("Up", out_of(80, 1000), out_of(40, 1000)),
    trial("Down", out_of(30, 1000), out_of(55, 1000)),
  ]

  found = find_among_tests(trials, tail) else panic("they disagree")
  expect found.best == Extreme { test_name: "Up", estimate: 4.00 }
  expect found.worst == Extreme { test_name: "Down", estimate: -2.50 }
  expect p_value_of(found) < 0.001
}

test "large tests get the textbook's Q" {
  // With inverse-variance weights, Q is 0.01² / (3.2e-6 + 3.259e-6) = 15.48, and p is 8.3e-5.
  trials = [
    trial("Tie", out_of(20_000, 100_000), out_of(20_000, 100_000)),
    trial("Up", out_of(21_000, 100_000), out_of(20_000, 100_000)),
  ]

  found = find_among_tests(trials, tail) else panic("they disagree")
  expect p_value_of(found).is_near(8.3e-5, 0.5e-5)
}

// These p-values were worked out separately, from sums of binomial terms and a search for the least
// Q. One more recipient takes each from just below 0.05 to just above it, at 0.0501.
test "tests disagree exactly when p is below 0.05" {
  tie = trial("Tie", out_of(40, 1000), out_of(40, 1000))
  (ties, clicks, recipients, p_value) = each((1, 67, 996, 0.049599), (2, 70, 995, 0.049496))
  just_below = trial("Up", out_of(clicks, recipients), out_of(40, 1000))
  just_above = trial("Up", out_of(clicks, recipients + 1), out_of(40, 1000))

  found = find_among_tests(List.filled(ties, tie) + [just_below], tail) else panic("they disagree")
  expect p_value_of(found).is_near(p_value, 1e-6)
  expect find_among_tests(List.filled(ties, tie) + [just_above], tail) is none
}

test "a gap between two tests' intervals is found, however many others there are" {
  others = List.filled(each(20, 200), trial("Small", out_of(1, 30), out_of(0, 30)))
  tie = trial("Tie", out_of(400, 10_000), out_of(400, 10_000))
  up = trial("Up", out_of(85, 1000), out_of(40, 1000))
  found = find_among_tests(others + [up, tie], tail) else panic("they disagree")
  expect found.evidence is :test_gap
  expect found.best == Extreme { test_name: "Up", estimate: 4.50 }
  expect found.worst == Extreme { test_name: "Tie", estimate: 0.00 }
  expect find_among_tests(others + [up], tail) is none
}

test "the widest disagreement is found" {
  all = out_of(50, 50)
  nobody = out_of(0, 50)
  expect find_among_tests([trial("Up", all, nobody), trial("Down", nobody, all)], tail) is not none
  expect find_among_tests([trial("Up", all, nobody), trial("Up again", all, nobody)], tail) is none
  expect find_among_tests([trial("Down", nobody, all), trial("Down again", nobody, all)], tail)
    is none
}

test "a small test with no clicks doesn't contradict a modest win" {
  silent = trial("Silent", out_of(0, 60), out_of(0, 60))
  expect find_among_tests([silent, trial("Up", out_of(60, 1000), out_of(40, 1000))], tail) is none
}

test "a test never disagrees with itself" (variants: Counts, control: Counts) {
  same = trial("Same", variants, control)
  expect find_among_tests([same], tail) is none
  expect find_among_tests([same, same, same], tail) is none
}

// Runs four tests of 800 against 800, 500 times over, and counts the notes.
fn notes_in_500_runs(lifts: [F64]) -> Int {
  var rng = random.new(2), notes = 0
  for _ in 0..500 {
    var trials = List<Trial>()
    for at, lift in lifts {
      rate = 0.02 * F64(at + 1)
      trials.push(trial("T", send(edit rng, 800, rate + lift), send(edit rng, 800, rate)))
    }

    if find_among_tests(trials, tail) is not none { notes += 1 }
  }

  notes
}

test "chance seldom earns a note, and a real split nearly always does" {
  expect notes_in_500_runs([0.01, 0.01, 0.01, 0.01]) <= 25
  expect notes_in_500_runs([0.03, 0.03, -0.02, -0.02]) >= 475
}

test "ends that touch aren't a gap, and a tie goes to the first bar" {
  below = Interval { low: -1, estimate: 0, high: 1 }
  touching = Interval { low: 1, estimate: 2, high: 3 }
  above = Interval { low: 1.01, estimate: 2, high: 3 }
  expect furthest_apart([below, touching]) is none
  expect furthest_apart([touching, above, below, above, below]) == (2, 1)
}
