import ./samples { out_of, sample_test }

// The row of an idea with this name, whose one test had no clicks.
fn row_named(name: Str) -> Text {
  tests = [sample_test("May", out_of(0, 150), [(name, out_of(0, 150))])]
  write(analysis.analyze(tests, 95)).lines()[1]
}

test "a name is whole, and quoted only if it has a comma or a quote" {
  long = "Very long ".repeat(40) + "name"
  (name, cell) = each(
    ("Short, sharp", `"Short, sharp"`),
    (`Say "sorry"`, `"Say ""sorry"""`),
    ("<b>Q&A</b>; it's | 🌱", "<b>Q&A</b>; it's | 🌱"),
    ("+1 emoji", "+1 emoji"),
    ("#hashtag", "#hashtag"),
    (long[..], long[..]),
  )

  expect row_named(name) == "{cell},0.00,-2.88,2.88,Unclear,,,"
}
