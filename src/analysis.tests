import random
import ./samples { Small, out_of, sample_test, send }

test "a borderline win alone is a winner, but not among four dozen tests" {
  promising = sample_test("May", out_of(30, 1000), [("Question", out_of(60, 1000))])
  dull = sample_test("Later", out_of(30, 1000), [("Emoji", out_of(30, 1000))])
  expect analyze([promising], 95).ideas[0].comparisons[0].interval.verdict() == :winner

  // That's 48 variants and 2 ideas, so each end of an interval gets a hundredth of the 5%.
  crowded = analyze([promising] + List.filled(47, dull), 95)
  expect crowded.interval_count == 50
  expect crowded.ideas[0].comparisons[0].interval
    == Interval { low: -0.11, estimate: 3.00, high: 6.23 }
  expect crowded.ideas[0].interval == crowded.ideas[0].comparisons[0].interval
}

type Tag = question | emoji | number
data Plan { control: Small, first: (Tag, Small), more: List<(Tag, Small)> }

test "every variant appears once under its idea, and totals count each group once" (
  first: Plan,
  more: List<Plan>,
) {
  var tests = List<Test>(), everyone = 0
  var subjects = Map<Text, List<Text>>(), sent = Map<Text, Int>(), controls = Map<Text, Int>()
  for at, plan in [first] + more {
    variants = ([plan.first] + plan.more).map(((tag, small)) => (tag.name, small.counts()))
    test = sample_test("Test {at}", plan.control.counts(), variants)
    everyone += test.control.counts.recipients

    var seen = Set<Text>()
    for variant in test.variants {
      everyone += variant.group.counts.recipients
      subjects.get_or_insert(variant.idea, []).push(variant.group.subject)
      sent.get_or_insert(variant.idea, 0) += variant.group.counts.recipients
      if seen.add(variant.idea) {
        controls.get_or_insert(variant.idea, 0) += test.control.counts.recipients
      }
    }

    tests.push(test)
  }

  analysis = analyze(tests, 95)
  expect analysis.recipients == everyone
  expect analysis.ideas.map(idea => idea.name) == subjects.keys()
  for idea in analysis.ideas {
    expect subjects.get(idea.name) == idea.comparisons.map(row => row.variant.subject)
    expect sent.get(idea.name) == idea.pool.variants.recipients
    expect controls.get(idea.name) == idea.pool.control.recipients
    for row in idea.comparisons {
      if row.interval.verdict() is :winner {
        expect row.variant.counts.rate() > row.control.counts.rate()
      }
    }
  }
}

test "when nothing works, at most one chart in twenty crowns anything" {
  set_time_limit(120s)
  var rng = random.new(3), charts_with_a_crown = 0
  for _ in 0..200 {
    var tests = List<Test>()
    for at in 0..18 {
      rate = 0.01 + 0.05 * rng.float()
      control = send(edit rng, rng.between(200, 900), rate)
      first = (Tag.all[at % 3].name, send(edit rng, rng.between(30, 600), rate))
      second = (Tag.all[at / 6].name, send(edit rng, rng.between(30, 600), rate))
      tests.push(sample_test("Test {at}", control, [first, second]))
    }

    has_crown = analyze(tests, 95).ideas.any(idea => {
      idea.interval.verdict() is :winner
        or idea.comparisons.any(row => row.interval.verdict() is :winner)
    })

    if has_crown { charts_with_a_crown += 1 }
  }

  expect charts_with_a_crown <= 10
}

// At the variant's 4%, one control of 50 in eight has no clicks.
test "a small control's bad luck doesn't crown an idea that was also tried on lapsed readers" {
  tests = [
    sample_test("Members", out_of(0, 50), [("Q", out_of(200, 5000))]),
    sample_test("Lapsed", out_of(0, 10_000), [("Q", out_of(0, 500))]),
  ]

  expect analyze(tests, 95).ideas[0].interval.verdict() == :unclear
}

type Clicks = Int where 0 <= it <= 1000

// One click in 4,000 is 0.025 of a point, so every odd number of them is a tie.
fn advantage_in_4000(extra_clicks: Int) -> intervals.Points {
  intervals.Points.units(extra_clicks.sign() * ((5 * extra_clicks.abs() + 1) / 2))
}

test "a tie rounds away from zero in a bar, a diamond and a note" (
  control: Clicks,
  variant: Clicks,
) {
  tested = sample_test("May", out_of(control, 4000), [("Q", out_of(variant, 4000))])
  advantage = advantage_in_4000(variant - control)
  alone = analyze([tested], 95).ideas[0]
  expect alone.comparisons[0].interval.estimate == advantage
  expect alone.interval.estimate == advantage

  far_ahead = sample_test("June", out_of(400, 4000), [("Q", out_of(3600, 4000))])
  note = analyze([tested, far_ahead], 95).ideas[0].disagreement else panic("they disagree")
  expect note.worst.estimate == advantage
}

test "a tie in an average rounds away from zero, however the tests differ in size" (
  first: (Clicks, Clicks),
  second: (Clicks, Clicks),
  moved: Clicks,
) {
  // An evenly split test weighs as much as its size, so this is like one test of 4,000 a group.
  tests = [(first, 2000 - moved), (second, 2000 + moved)].map((((control, variant), size)) => {
    sample_test("T", out_of(control, size), [("Q", out_of(variant, size))])
  })

  expect analyze(tests, 95).ideas[0].interval.estimate
    == advantage_in_4000(first.1 + second.1 - first.0 - second.0)
}

test "an advantage that's a hair short of a tie isn't rounded up" {
  // This is a ten-billionth of a point short of 0.125.
  tested = sample_test("May", out_of(1, 999_999_000_000), [("Q", out_of(1, 800))])
  alone = analyze([tested], 95).ideas[0]
  expect alone.comparisons[0].interval.estimate == 0.12 and alone.interval.estimate == 0.12

  // This average is one and a half billionths short.
  size = 100_000_000_000
  tests = [0, 3].map(missing => {
    sample_test("T", out_of(size / 2, size), [("Q", out_of(size / 2 + size / 800 - missing, size))])
  })

  expect analyze(tests, 95).ideas[0].interval.estimate == 0.12
}
