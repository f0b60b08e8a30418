import ./experiments { Test }
import ./samples { out_of, sample_test }

fn chart_of(tests: [Test]) -> Text { draw(analysis.analyze(tests, 95), "Title") }

// The text in each group of this class, with a bar between its cells.
fn rows(chart: Str, class: Str) -> List<Text> {
  chart.lines().filter(line => line.starts_with("<g class=\"{class}\">")).map(line => {
    cells = line.split_text("</text>").list()
    cells[..cells.size - 1].map(cell => cell.cut_last('>').1 else "").join(" | ")
  })
}

test "the table has each variant, and totals that count a shared control once" {
  chart = chart_of([
    sample_test("May", out_of(30, 1000), [("Q", out_of(90, 1200)), ("Q", out_of(3, 800))]),
    sample_test("June", out_of(0, 400), [("Q", out_of(0, 400))]),
  ])

  // The intervals were worked out separately, with another implementation of the beta function.
  expect rows(chart, "variant") == [
    "May variant 1 | May, against “May control” | 7.50% | 90 / 1,200 | 3.00% | 30 / 1,000"
      + " | +4.50 | +2.09 to +6.92 | Winner | †",
    "May variant 2 | May, against “May control” | 0.38% | 3 / 800 | 3.00% | 30 / 1,000"
      + " | −2.62 | −4.29 to −1.10 | Worse | †",
    "June variant 1 | June, against “June control” | 0.00% | 0 / 400 | 0.00% | 0 / 400"
      + " | 0.00 | −1.27 to +1.27 | Unclear",
  ]
  expect rows(chart, "pooled") == [
    "Pooled | 3 variants in 2 tests | 93 / 2,400 | 30 / 1,400 | +1.27 | −0.27 to +2.68 | Unclear",
  ]
}

fn three_ideas() -> List<Test> {
  [
    sample_test("May", out_of(40, 1000), [("Mixed", out_of(120, 1000)), ("Bad", out_of(9, 1000))]),
    sample_test("June", out_of(50, 1000), [("Mixed", out_of(45, 1000))]),
    sample_test("July", out_of(50, 1000), [("Flat", out_of(51, 1000))]),
    sample_test("August", out_of(20, 500), [("Flat", out_of(22, 500))]),
  ]
}

test "the summary sets being ahead against being a winner" {
  expect rows(chart_of(three_ideas()), "summary") == [
    "Of 5 variants, 3 came out ahead and 1 is a winner."
      + " Of 3 ideas, 1 clearly helps and 1 clearly hurts. Tests disagree on 1 idea.",
  ]
  expect rows(chart_of(three_ideas()[2..3]), "summary") == [
    "Of 1 variant, 1 came out ahead and none is a winner."
      + " Of 1 idea, none clearly helps and none clearly hurts.",
  ]
}

test "only the idea whose tests disagree gets a note, right under its diamond" {
  chart = chart_of(three_ideas())
  expect rows(chart, "disagreement").map(note => note.replace(" | ", " ")) == [
    "These tests disagree by more than chance would explain (p &lt; 0.001): +8.00 in “May”, but"
      + " −0.50 in “June”. The diamond is only their average, so look for what set them apart.",
  ]
  expect rows(chart, "pooled").map(row => row.ends_with("| Helps | on average"))
    == [true, false, false]
  expect chart.contains(">on average</text></g>\n<g class=\"disagreement\">")
}

test "the footnotes give the adjustment, and mention a shared control only if there is one" {
  footnotes = rows(chart_of(three_ideas()), "footnote").join(" ").replace(" | ", " ")
  expect footnotes.contains("8 comparisons") and footnotes.contains("95% confidence")
  expect footnotes.contains("4 tests and 8,000 emails") and footnotes.contains("†")
  expect not chart_of(three_ideas()[1..]).contains("†")
}
