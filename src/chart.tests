import ./experiments { Test }
import ./samples { out_of, sample_test }

fn chart_of(tests: [Test]) -> Text { draw(analysis.analyze(tests, 95), "Title") }

// The text in each group of this class, with a bar between its cells.
fn rows(chart: Str, class: Str) -> List<Text> {
  chart.lines().filter(line => line.starts_with("<g class=\"{class}\">")).map(line => {
    cells = line.split_text("</text>").list()
    cells[..cells.size - 1].map(cell => cell.cut_last('>').1 else "").join(" | ")
  })
}

test "the table has each variant, and totals that count a shared control once" {
  chart = chart_of([
    sample_test("May", out_of(30, 1000), [("Q", out_of(90, 1200)), ("Q", out_of(3, 800))]),
    sample_test("June", out_of(0, 400), [("Q", out_of(0, 400))]),
  ])

  // The intervals were worked out separately, with another implementation of the beta function.
  expect rows(chart, "variant") == [
    "May variant 1 | May, against “May control” | 7.50% | 90 / 1,200 | 3.00% | 30 / 1,000"
      + " | +4.50 | +2.09 to +6.92 | Winner | †",
    "May variant 2 | May, against “May control” | 0.38% | 3 / 800 | 3.00% | 30 / 1,000"
      + " | −2.62 | −4.29 to −1.10 | Worse | †",
    "June variant 1 | June, against “June control” | 0.00% | 0 / 400 | 0.00% | 0 / 400"
      + " | 0.00 | −1.27 to +1.27 | Unclear",
  ]
  expect rows(chart, "pooled") == [
    "Pooled | 3 variants in 2 tests | 93 / 2,400 | 30 / 1,400 | +1.27 | −0.27 to +2.68 | Unclear",
  ]
}
