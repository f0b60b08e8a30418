import ./analysis { analyze }
import ./samples { out_of, sample_test }

fn merge_of(old_name: Str, new_name: Str) -> Merge { Merge { old_name, new_name } }

test "a joined idea stands where its earliest part stood, with its variants in their tests' order" {
  (control, sent) = (out_of(30, 1000), out_of(40, 1000))
  tests = [
    sample_test("May", control, [("Emoji", sent), ("Q", sent), ("Number", sent)]),
    sample_test("June", control, [("Name", sent), ("Question", sent)]),
    sample_test("July", control, [("Asking", sent), ("Q", sent)]),
  ]

  results = analyze(apply(tests, [merge_of("Asking", "Question"), merge_of("Q", "Question")]), 95)
  expect results.ideas.map(idea => idea.name) == ["Emoji", "Question", "Number", "Name"]
  expect results.ideas[1].comparisons.map(row => row.variant.subject)
    == ["May variant 2", "June variant 2", "July variant 1", "July variant 2"]
  expect results.interval_count == 7 + 4
}

test "a test that tried both names gives its control to the total once" {
  test = sample_test("May", out_of(30, 1000), [("Q", out_of(46, 1000)), ("Ask", out_of(4, 100))])
  pool = analyze(apply([test], [merge_of("Q", "Ask")]), 95).ideas[0].pool
  expect (pool.variants, pool.control) == (out_of(50, 1100), out_of(30, 1000))
}

test "a merge is refused if it would pool a copied control, and other merges aren't" {
  tests = experiments.parse("""
    test,idea,subject,recipients,clicks
    Apr7-A,control,Slug guide,1000,30
    Apr7-A,Question,Got slugs?,1000,46
    Apr7-B,control,Slug guide,1000,30
    Apr7-B,Q,Who ate it?,1000,46
    May 5,control,Slug guide,1000,31
    May 5,Ask,Seen a snail?,1000,46
    """)

  expect apply(tests, [merge_of("Q", "Question")]) fails InputError { .. }
  expect apply(tests, [merge_of("Q", "Ask"), merge_of("Question", "Ask")]) fails InputError { .. }
  expect apply(tests, [merge_of("Q", "Ask")])[1].variants[0].idea == "Ask"
}
