import ./chart_reading { attribute, groups, label, paragraphs, rows, tags, x_of }
import ./experiments { Test }
import ./parsing
import ./samples { header, out_of, sample_test }

const green = "#0b7a5e"
const red = "#b8431a"
const gray = "#5f6b78"

const hollow_footnote = "A hollow dot lies beyond that edge of the scale. The table has its value."

const unsettled = "it could still be no gain, or a worthwhile one."

const with_new_members = """
  Mar 3,control,Soil testing basics,1100,36
  Mar 3,Use their name,"\{name}, meet your soil",1100,40
  May 5,control,Balcony gardens,600,22
  May 5,Use their name,"A balcony garden for you, \{name}",600,29
  New members,control,Welcome to the club,24,2
  New members,Use their name,"Welcome, \{name}",25,5
  """

fn chart_of(tests: [Test]) -> Text { draw(analysis.analyze(tests, 95), "Title") }

fn chart_of_rows(lines: Str) -> Text { chart_of(parsing.parse(header + lines)) }

fn advised_chart(tests: [Test], worth: planning.Gain, group: Int = 1300) -> Text {
  draw(analysis.analyze(tests, 95), "Title", Goal { worth, group })
}

fn three_ideas() -> List<Test> {
  [
    sample_test("May", out_of(40, 1000), [("Mixed", out_of(120, 1000)), ("Bad", out_of(9, 1000))]),
    sample_test("June", out_of(50, 1000), [("Mixed", out_of(45, 1000))]),
    sample_test("July", out_of(50, 1000), [("Flat", out_of(51, 1000))]),
    sample_test("August", out_of(20, 500), [("Flat", out_of(22, 500))]),
  ]
}

fn better_and_worse() -> Text {
  chart_of([
    sample_test("May", out_of(50, 1000), [("Q", out_of(120, 1000))]),
    sample_test("June", out_of(60, 1000), [("Q", out_of(9, 1000))]),
  ])
}

// Against a control's 100 clicks in 2,000. There are few, so that variants often tie.
table Outcome | clicks: Int | recipients: Int {
  worse       | 50          | 2000
  behind      | 80          | 2000
  ahead       | 120         | 2000
  better      | 160         | 2000
  tiny        | 3           | 10
}

type Outcomes = List<Outcome> where 1 <= it.size <= 4
type Design = List<Outcomes> where 1 <= it.size <= 3

fn tests_of_design(design: Design) -> List<Test> {
  var tests = List<Test>()
  for at, outcomes in design {
    variants = outcomes.map(outcome => ("Q", out_of(outcome.clicks, outcome.recipients)))
    tests.push(sample_test("T{at}", out_of(100, 2000), variants))
  }

  tests
}

fn chart_of_design(design: Design) -> Text { chart_of(tests_of_design(design)) }

// A variant's row in the table, and the words that a note would use for it.
data Printed { low: F64, high: F64, mention: Text }

fn Printed.from_row(row: Str) -> Printed {
  [subject, origin, _, _, _, _, estimate, range, ..] =
    row.split_text(" | ").list() else panic("a variant's row has all its cells")
  ends = range.replace("−", "-").split_text(" to ").filter_map(end => end.to_float())
  mention = "{estimate} for “{subject}” in “{origin.cut(',').0}”"
  Printed { low: ends[0], high: ends[1], mention }
}

// The colors of a row's bar and dot, or of its diamond and spine.
fn mark_colors(row: Str, class: Str) -> List<Text> {
  from_mark = row.cut_text("<g class=\"{class}\">").1 else panic("the row has no {class}")
  mark = from_mark.cut_text("</g>").0
  shapes = tags(mark, "circle") + tags(mark, "polygon")
  tags(mark, "line").map(line => attribute(line, "stroke"))
    + shapes.map(shape => attribute(shape, "fill"))
}

fn dashed_lines(chart: Str) -> List<Text> {
  tags(chart, "line").filter(line => line.contains("stroke-dasharray"))
}

// The table.

test "the table has each variant, and totals that count a shared control once" {
  chart = chart_of([
    sample_test("May", out_of(30, 1000), [("Q", out_of(90, 1200)), ("Q", out_of(3, 800))]),
    sample_test("June", out_of(0, 400), [("Q", out_of(0, 400))]),
  ])

  // The intervals were worked out separately, with another implementation of the beta function.
  expect rows(chart, "variant") == [
    "May variant 1 | May, against “May control” | 7.50% | 90 / 1,200 | 3.00% | 30 / 1,000"
      + " | +4.50 | +2.09 to +6.92 | Winner | †",
    "May variant 2 | May, against “May control” | 0.38% | 3 / 800 | 3.00% | 30 / 1,000"
      + " | −2.63 | −4.29 to −1.10 | Worse | †",
    "June variant 1 | June, against “June control” | 0.00% | 0 / 400 | 0.00% | 0 / 400"
      + " | 0.00 | −1.27 to +1.27 | Unclear",
  ]
  expect rows(chart, "pooled") == [
    "Pooled | 3 variants in 2 tests | 93 / 2,400 | 30 / 1,400 | +1.27 | −0.27 to +2.68 | Unclear"
      + " | on average",
  ]
}

test "each cell of the table is under its own heading" {
  chart = better_and_worse()
  columns: List<(Str, List<Str>)> = [
    ("Subject line", ["May variant 1", "Pooled"]),
    ("Variant", ["12.00%", "120 / 1,000", "129 / 2,000"]),
    ("Control", ["5.00%", "50 / 1,000", "110 / 2,000"]),
    ("Advantage", ["+7.00", "+0.95"]),
    ("Verdict", ["Winner", "Worse", "Unclear", "on average"]),
  ]

  for (heading, cells) in columns {
    for cell in cells {
      for name in ["x", "text-anchor"] {
        expect attribute(label(chart, cell), name) == attribute(label(chart, heading), name)
      }
    }
  }

  edges = columns.map(((heading, _)) => x_of(label(chart, heading)))
  expect every at in 1..edges.size { edges[at] - edges[at - 1] >= 20.0 }
}

// The plot.

test "each side of the plot is headed by the group that did better there" {
  chart = better_and_worse()
  ticks = tags(chart.cut_text("<g class=\"ticks\">").1?.cut_text("</g>").0 else "", "text")
  zero = x_of(label(chart, "0"))
  [variant_better, control_better] =
    tags(chart, "circle").map(dot => x_of(dot, "cx")) else panic("there are two dots")
  expect control_better < zero < variant_better

  // Each heading starts at its own end of the scale, and its arrow points outward.
  left = label(chart, "← control did better")
  right = label(chart, "variant did better →")
  expect x_of(left) == x_of(ticks[0]) and attribute(left, "text-anchor") == "start"
  expect x_of(right) == x_of(ticks[ticks.size - 1]) and attribute(right, "text-anchor") == "end"
}

test "only a winner is green, and only a loser is red, in its mark and its word" {
  (clicks, color, variant_word, idea_word) = each(
    (120, green, "Winner", "Helps"),
    (55, gray, "Unclear", "Unclear"),
    (45, gray, "Unclear", "Unclear"),
    (9, red, "Worse", "Hurts"),
  )

  chart = chart_of([sample_test("May", out_of(50, 1000), [("Q", out_of(clicks, 1000))])])
  for (class, mark, word) in [("variant", "bar", variant_word), ("pooled", "diamond", idea_word)] {
    [row] = groups(chart, class) else panic("there's one {class} row")
    expect mark_colors(row, mark) == [color, color]
    expect attribute(label(row, word), "fill") == color
    expect attribute(label(row, word), "font-weight")
      == if color == gray { "normal" } else { "bold" }
  }
}

test "a dot that's beyond the scale is drawn hollow, with a footnote" {
  chart = chart_of_rows(with_new_members)
  expect rows(chart, "variant")[2].contains(" | +11.67 | ")
  expect tags(chart, "circle").map(dot => attribute(dot, "fill")) == [gray, gray, "#ffffff"]
  expect attribute(tags(chart, "circle")[2], "stroke") == gray
  expect paragraphs(chart, "footnote").has(hollow_footnote)
}

test "a chart has a dot for each variant, and the footnote just when one is hollow" (
  design: Design,
) {
  chart = chart_of_design(design)
  dots = tags(chart, "circle")
  expect dots.size == design.sum(outcomes => outcomes.size)
  expect paragraphs(chart, "footnote").has(hollow_footnote)
    == dots.any(dot => attribute(dot, "fill") == "#ffffff")
}

// The summary and the footnotes.

test "the summary sets being ahead against being a winner" {
  expect rows(chart_of(three_ideas()), "summary") == [
    "Of 5 variants, 3 came out ahead and 1 is a winner."
      + " Of 3 ideas, 1 clearly helps and 1 clearly hurts. Tests disagree on 1 idea.",
  ]
  expect rows(chart_of(three_ideas()[2..3]), "summary") == [
    "Of 1 variant, 1 came out ahead and none is a winner."
      + " Of 1 idea, none clearly helps and none clearly hurts.",
  ]
}

test "the summary tells winners from losers and ties, and counts every note" {
  control = out_of(50, 1000)
  (up, tie, down) = (out_of(120, 1000), control, out_of(5, 1000))
  chart = chart_of([
    sample_test("May", control, [("Good", up), ("Bad", down), ("Awful", down), ("Mixed", down)]),
    sample_test("June", control, [("Good", up), ("Flat", tie), ("Mixed", out_of(95, 1000))]),
    sample_test("July", control, [("Awful", tie), ("Bad", down)]),
  ])

  expect rows(chart, "summary") == [
    "Of 9 variants, 3 came out ahead and 3 are winners."
      + " Of 5 ideas, 1 clearly helps and 2 clearly hurt. Tests disagree on 2 ideas.",
  ]
  expect chart.count(">Winner<") == 3 and chart.count(">Worse<") == 4
  expect chart.count(">Helps<") == 1 and chart.count(">Hurts<") == 2
  expect rows(chart, "disagreement").size == 2
}

test "the footnotes give the adjustment, and mention a shared control only if there is one" {
  footnotes = paragraphs(chart_of(three_ideas()), "footnote").join(" ")
  expect footnotes.contains("8 comparisons") and footnotes.contains("95% confidence")
  expect footnotes.contains("4 tests and 8,000 emails") and footnotes.contains("†")
  expect not chart_of(three_ideas()[1..]).contains("†")
}

test "the footnotes say how to read the chart, at the confidence that was chosen" {
  tests = [
    sample_test("May", out_of(40, 1000), [("Q", out_of(50, 900)), ("E", out_of(30, 800))]),
    sample_test("June", out_of(50, 700), [("Q", out_of(45, 600)), ("E", out_of(9, 100))]),
    sample_test("July", out_of(5, 50), [("Q", out_of(4, 40)), ("Q", out_of(3, 30))]),
    sample_test("August", out_of(1, 20), [("Q", out_of(1, 10))]),
    sample_test("September", out_of(1, 2), [("E", out_of(1, 1))]),
  ]

  chart = draw(analysis.analyze(tests, 97.5), "Title")
  expect paragraphs(chart, "footnote") == [
    "A dot is a variant's click rate minus its control's, and a diamond pools an idea's tests. Bars"
      + " and diamonds span the advantages that the clicks leave plausible, and an arrow marks one"
      + " that runs off the scale.",
    "A winner's interval lies wholly above zero. “Unclear” means that there's too little evidence,"
      + " and not that there's no effect.",
    "The intervals are widened for 10 comparisons (Bonferroni), so that all of them hold together"
      + " with 97.5% confidence. They rest on 5 tests and 4,253 emails.",
    "† Several variants share this control group. A pooled total counts it once.",
    hollow_footnote,  // September's +50.00 is beyond the scale.
  ]
}

// Notes on tests that disagree.

test "only the idea whose tests disagree gets a note, right under its diamond" {
  chart = chart_of(three_ideas())
  expect paragraphs(chart, "disagreement") == [
    "These tests disagree by more than chance would explain (p &lt; 0.001): +8.00 in “May”, but"
      + " −0.50 in “June”. The diamond is only their average, so look for what set them apart.",
  ]
  expect rows(chart, "pooled").map(row => row.ends_with("| Helps | on average"))
    == [true, false, false]
  expect chart.contains(">on average</text></g>\n<g class=\"disagreement\">")
}

test "a borderline disagreement gets its note and its p, whatever the confidence" {
  confidence: analysis.Confidence = each(50, 95, 99.99)
  (recipients, notes) = each((990, 1), (997, 0))
  tests = [
    sample_test("May", out_of(40, 1000), [("Q", out_of(40, 1000))]),
    sample_test("June", out_of(40, 1000), [("Q", out_of(67, recipients))]),
  ]

  chart = draw(analysis.analyze(tests, confidence), "Title")
  expect rows(chart, "disagreement").size == notes
  expect chart.count("(p = 0.047): +2.77 in “June”, but 0.00 in “May”.") == notes
}

test "a winner in one test and a loser in another get a note, among many small tests" {
  up = sample_test("Up", out_of(40, 1000), [("Q", out_of(76, 1000))])
  down = sample_test("Down", out_of(76, 1000), [("Q", out_of(40, 1000))])
  small = sample_test("Small", out_of(8, 200), [("Q", out_of(8, 200))])
  chart = chart_of([up, down] + List.filled(14, small))
  expect chart.count(">Winner<") == 1 and chart.count(">Worse<") == 1
  expect rows(chart, "disagreement").size == 1
  expect chart.contains("(their intervals don&#39;t overlap): +3.60 in “Up”, but −3.60 in “Down”.")
}

// Notes on variants that disagree.

test "a winner and a loser in one test get a note" {
  chart = chart_of_rows("""
    Apr 7,control,Slug guide,2000,100
    Apr 7,Question,Got slugs?,2000,160
    Apr 7,Question,Who ate it?,2000,50
    """)

  expect chart.count(">Winner<") == 1 and chart.count(">Worse<") == 1
  expect paragraphs(chart, "disagreement") == [
    "These variants disagree (their intervals don't overlap): +3.00 for “Got slugs?” in “Apr 7”,"
      + " but −2.50 for “Who ate it?” in “Apr 7”. The diamond is only their average, so look for"
      + " what set them apart.",
  ]
  expect rows(chart, "pooled")[0].ends_with("| Unclear | on average")
  expect rows(chart, "summary")[0].ends_with(" Tests disagree on 1 idea.")
}

test "variants in different tests get a note when the tests as a whole agree" {
  chart = chart_of_rows("""
    May,control,May news,2000,100
    May,Question,Up?,2000,160
    May,Question,Behind?,2000,75
    June,control,June news,2000,100
    June,Question,Down?,2000,65
    June,Question,Ahead?,2000,150
    """)

  [note] = paragraphs(chart, "disagreement") else panic("there's one note")
  expect note.contains("+3.00 for “Up?” in “May”, but −1.75 for “Down?” in “June”.")
}

test "unless its tests disagree, an idea's note names the printed intervals furthest apart" (
  design: Design,
) {
  chart = chart_of_design(design)
  notes = paragraphs(chart, "disagreement")
  if notes is [note] and note.starts_with("These tests disagree") { return }

  printed = rows(chart, "variant").map(row => Printed.from_row(row))
  best = printed.filter(row => printed.all(other => other.low <= row.low))[0]
  worst = printed.filter(row => printed.all(other => other.high >= row.high))[0]
  if best.low > worst.high {
    expect notes == [
      "These variants disagree (their intervals don't overlap): {best.mention}, but"
        + " {worst.mention}. The diamond is only their average, so look for what set them apart.",
    ]
  } else {
    expect notes.is_empty()
  }
}

// Advice.

test "each idea's advice gives its reason, and any plan" {
  expect paragraphs(advised_chart(parsing.parse(samples.five_ideas), 2), "advice") == [
    "Adopt: it clearly helps, and the gain may be worth having.",
    "Drop: even the top of its interval is below the worthwhile gain.",
    "Drop: even the top of its interval is below the worthwhile gain.",
    "Look closer: its results disagree, so the average may hide what works.",
    "Test more: {unsettled} 6 more tests of 1,300 a group should settle it.",
  ]
  expect paragraphs(advised_chart(three_ideas()[2..], 1, 50_000), "advice")
    == ["Test more: {unsettled} 1 more test of 50,000 a group should settle it."]
}

test "an idea that's out of reach is told which limit it met, and what to try" {
  (group, limit) = each(
    (40, "40 a group wouldn't settle it in 100 tests or fewer"),
    (
      5_000_000_000,
      "5,000,000,000 a group wouldn't settle it within the file's limit on recipients",
    ),
  )

  expect paragraphs(advised_chart(three_ideas()[2..], 0.01, group), "advice")
    == ["Out of reach: {unsettled} Testing with {limit}. Try larger groups or a larger gain."]
}

test "advice comes under each diamond and any note, and only when it's asked for" {
  classes = advised_chart(three_ideas(), 1)
    .lines()
    .filter_map(line => line.strip_prefix("<g class=\"")?.cut('"').0)
    .filter(class => class is "idea" | "pooled" | "disagreement" | "advice")
  expect classes.join(" ")
    == "idea pooled disagreement advice idea pooled advice idea pooled advice"
  expect rows(chart_of(three_ideas()), "advice").is_empty()
}

test "every section has a dashed line at the gain, and a footnote explains it" {
  chart = advised_chart(parsing.parse(samples.five_ideas), 2)
  ticks = tags(chart, "text").filter(tag => tag.ends_with(">+2")).map(tick => x_of(tick))
  expect ticks.size == 5 and dashed_lines(chart).map(line => x_of(line, "x1")) == ticks
  expect paragraphs(chart, "footnote").has(
    "The worthwhile gain is +2.00 percentage points, at the dashed line. Plans assume today's click"
      + " rates, and take each idea alone."
  )
}

test "a gain beyond the scale has no line, and its footnote says so" {
  chart = advised_chart(three_ideas(), 50)
  expect dashed_lines(chart).is_empty()
  expect paragraphs(chart, "footnote").has(
    "The worthwhile gain is +50.00 percentage points, which is beyond the scale. Plans assume"
      + " today's click rates, and take each idea alone."
  )
}

test "asking for advice changes no number, verdict, note or scale" (
  design: Design,
  worth: planning.Gain,
) {
  plain = chart_of_design(design)
  advised = advised_chart(tests_of_design(design), worth)
  for class in ["summary", "idea", "variant", "pooled", "disagreement"] {
    expect rows(advised, class) == rows(plain, class)
  }

  footnotes = rows(advised, "footnote")
  expect footnotes[..footnotes.size - 1] == rows(plain, "footnote")
  expect dashed_lines(plain).is_empty()
}
