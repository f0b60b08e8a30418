import random
import ./counts { Counts }
import ./samples { out_of, send }

fn trial(test_name: Str, variants: Counts, control: Counts) -> Trial {
  Trial { test_name, variants, control }
}

test "opposite results disagree, and a wilder but tiny test isn't blamed" {
  trials = [
    trial("Tiny", out_of(1, 4), out_of(0, 4)),
    trial("Up", out_of(80, 1000), out_of(40, 1000)),
    trial("Down", out_of(30, 1000), out_of(55, 1000)),
  ]

  found = find(trials) else panic("they disagree")
  expect found.best == Extreme { test_name: "Up", estimate: 4.00 }
  expect found.worst == Extreme { test_name: "Down", estimate: -2.50 }
  expect found.p_value < 0.001
}

test "large tests get the textbook's Q" {
  // With inverse-variance weights, Q is 0.01² / (3.2e-6 + 3.259e-6) = 15.48, and p is 8.3e-5.
  trials = [
    trial("Tie", out_of(20_000, 100_000), out_of(20_000, 100_000)),
    trial("Up", out_of(21_000, 100_000), out_of(20_000, 100_000)),
  ]

  found = find(trials) else panic("they disagree")
  expect found.p_value.is_near(8.3e-5, 0.5e-5)
}

// These p-values were worked out separately, from sums of binomial terms and a search for the least
// Q. One more recipient takes each from just below 0.05 to just above it, at 0.0501.
test "tests disagree exactly when p is below 0.05" {
  tie = trial("Tie", out_of(40, 1000), out_of(40, 1000))
  (ties, clicks, recipients, p_value) = each((1, 67, 996, 0.049599), (2, 70, 995, 0.049496))
  just_below = trial("Up", out_of(clicks, recipients), out_of(40, 1000))
  just_above = trial("Up", out_of(clicks, recipients + 1), out_of(40, 1000))

  found = find(List.filled(ties, tie) + [just_below]) else panic("they disagree")
  expect found.p_value.is_near(p_value, 1e-6)
  expect find(List.filled(ties, tie) + [just_above]) is none
}

test "the widest disagreement is found" {
  all = out_of(50, 50)
  nobody = out_of(0, 50)
  expect find([trial("Up", all, nobody), trial("Down", nobody, all)]) is not none
  expect find([trial("Up", all, nobody), trial("Up again", all, nobody)]) is none
  expect find([trial("Down", nobody, all), trial("Down again", nobody, all)]) is none
}

test "a small test with no clicks doesn't contradict a modest win" {
  silent = trial("Silent", out_of(0, 60), out_of(0, 60))
  expect find([silent, trial("Up", out_of(60, 1000), out_of(40, 1000))]) is none
}

test "a test never disagrees with itself" (variants: Counts, control: Counts) {
  same = trial("Same", variants, control)
  expect find([same]) is none
  expect find([same, same, same]) is none
}

// Runs four tests of 800 against 800, 500 times over, and counts the notes.
fn notes_in_500_runs(lifts: [F64]) -> Int {
  var rng = random.new(2), notes = 0
  for _ in 0..500 {
    var trials = List<Trial>()
    for at, lift in lifts {
      rate = 0.02 * F64(at + 1)
      trials.push(trial("T", send(edit rng, 800, rate + lift), send(edit rng, 800, rate)))
    }

    if find(trials) is not none { notes += 1 }
  }

  notes
}

test "chance seldom earns a note, and a real split nearly always does" {
  expect notes_in_500_runs([0.01, 0.01, 0.01, 0.01]) <= 25
  expect notes_in_500_runs([0.03, 0.03, -0.02, -0.02]) >= 475
}
