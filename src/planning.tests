import ./parsing
import ./samples { Small, five_ideas, out_of, sample_test }

fn plan_for(tests: [Test], worth: Gain, group: Int, confidence: Confidence = 95) -> Int? {
  results = analyze(tests, confidence)
  fewest_tests(results, results.ideas[0], Goal { worth, group })
}

// The width of the first idea's interval, once the planned tests really are in the file.
fn width_after(tests: [Test], group: Int, added: Int, confidence: Confidence = 95) -> Points {
  idea = analyze(tests, confidence).ideas[0]
  clicks = i128(idea.pool.variants.clicks) + idea.pool.control.clicks
  sent = i128(idea.pool.variants.recipients) + idea.pool.control.recipients
  each_group = out_of(Int((clicks * group + sent - 1) / sent), group)
  planned = List.filled_by(added, at => {
    sample_test("Planned {at}", each_group, [(idea.name[..], each_group)])
  })

  interval = analyze(tests + planned, confidence).ideas[0].interval
  interval.high - interval.low
}

fn tried_once(control: Counts, variant: Counts) -> List<Test> {
  [sample_test("May", control, [("Q", variant)])]
}

test "the default group is the lower median, and a test with many variants counts once" {
  (sizes, median): (List<Int>, Int) = each(
    ([70], 70),
    ([900, 100], 100),
    ([500, 900, 100], 500),
    ([900, 100, 700, 200], 200),
    ([100, 900, 100, 100, 700], 100),
  )

  var tests = sizes.map(size => sample_test("T", out_of(0, size), [("Q", out_of(0, 5))]))
  tests[0].variants += List.filled(6, tests[0].variants[0])
  expect median_control(tests) == median
}

test "each idea is planned alone" {
  results = analyze(parsing.parse(five_ideas), 95)
  goal = Goal { worth: 1, group: 1300 }
  expect fewest_tests(results, results.ideas[1], goal) == 23
  expect fewest_tests(results, results.ideas[4], goal) == 28
}

data Past { control: Small, variant: Small, second: Small?, is_second_the_same_idea: Bool }
type History = List<Past> where 1 <= it.size <= 3
type Added = Int where 1 <= it <= 12

// This gives a past group up to about 2,000 people, so that it has some weight beside planned ones.
const past_scale = 8

fn Past.as_test(self) -> Test {
  var variants: List<(Str, Counts)> = [("Q", @variant.counts(past_scale))]
  if @second is some(small) {
    variants.push((if @is_second_the_same_idea { "Q" } else { "Other" }, small.counts(past_scale)))
  }

  sample_test("Past", @control.counts(past_scale), variants)
}

// The gain is right at a width that the file would reach, so a plan that's slightly off shows.
test "adding a plan's tests makes the interval narrower than the gain, and no fewer would" (
  history: History,
  size: u16,
  near: Added,
  confidence: Confidence,
) {
  tests = history.map(past => past.as_test())
  group = Int(size) + 1
  widths = List.filled_by(near, at => width_after(tests, group, at + 1, confidence))
  for candidate in [widths[near - 1], widths[near - 1] + 0.01] {
    worth = Gain.of(candidate) else continue
    plan = plan_for(tests, worth, group, confidence)
    if widths.find_where(width => width < worth) is some(at) {
      expect plan == at + 1
    } else if plan is some(added) {
      expect added > near and width_after(tests, group, added, confidence) < worth
    }
  }
}

test "a plan may have 100 tests, but not 101" {
  tests = tried_once(out_of(12, 40), out_of(15, 40))
  widths = [99, 100, 101].map(added => width_after(tests, 40, added))
  expect widths[0] > widths[1] > widths[2]
  expect plan_for(tests, widths[1] + 0.01, 40) == 100
  expect plan_for(tests, widths[1], 40) is none
}

test "a plan is found even if more tests would widen the interval again" {
  // Each planned group of one has a click, so the pooled rate climbs.
  tests = tried_once(out_of(1, 1000), out_of(1, 1000))
  worth = width_after(tests, 1, 1) + 0.01
  expect width_after(tests, 1, 50) > worth and width_after(tests, 1, 100) > worth
  expect plan_for(tests, worth, 1) == 1
}

test "a plan may fill the file to its limit on recipients, but not pass it" {
  tests = tried_once(out_of(40, 1000), out_of(44, 1000))
  (spare, plan): (Int, Int?) = each((0, 3), (-1, none))

  // The past test has 2,000 recipients, and three planned ones have 6,000.
  filler = sample_test("Rest", out_of(0, max_recipients - 8001 - spare), [("Other", out_of(0, 1))])
  worth = width_after(tests + [filler], 1000, 2)
  expect plan_for(tests + [filler], worth, 1000) == plan
}

test "the largest groups and totals don't overflow" {
  huge = out_of(100_000_000_001, 200_000_000_000)
  expect plan_for(tried_once(huge, huge), 0.03, 1_000_000_000) == 1
  expect plan_for(tried_once(huge, huge), 0.03, huge.recipients) == 1
  expect plan_for(tried_once(huge, huge), 0.01, 1_000_000_000) is none
  expect plan_for(tried_once(huge, huge), 0.03, max_recipients) is none
}
