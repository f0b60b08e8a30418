import ./analysis { analyze }
import ./parsing
import ./samples { header, out_of, sample_test }

fn merge_of(old_name: Str, new_name: Str) -> Merge { Merge { old_name, new_name } }

test "a joined idea stands where its earliest part stood, with its variants in their tests' order" {
  (control, sent) = (out_of(30, 1000), out_of(40, 1000))
  tests = [
    sample_test("May", control, [("Emoji", sent), ("Q", sent), ("Number", sent)]),
    sample_test("June", control, [("Name", sent), ("Question", sent)]),
    sample_test("July", control, [("Asking", sent), ("Q", sent)]),
  ]

  results = analyze(apply(tests, [merge_of("Asking", "Question"), merge_of("Q", "Question")]), 95)
  expect results.ideas.map(idea => idea.name) == ["Emoji", "Question", "Number", "Name"]
  expect results.ideas[1].comparisons.map(row => row.variant.subject)
    == ["May variant 2", "June variant 2", "July variant 1", "July variant 2"]
  expect results.interval_count == 7 + 4
}

test "a test that tried both names gives its control to the total once" {
  test = sample_test("May", out_of(30, 1000), [("Q", out_of(46, 1000)), ("Ask", out_of(4, 100))])
  pool = analyze(apply([test], [merge_of("Q", "Ask")]), 95).ideas[0].pool
  expect (pool.variants, pool.control) == (out_of(50, 1100), out_of(30, 1000))
}

test "a merge is refused if it would pool a copied control, and other merges aren't" {
  tests = parsing.parse(
    header + """
      Apr7-A,control,Slug guide,1000,30
      Apr7-A,Question,Got slugs?,1000,46
      Apr7-B,control,Slug guide,1000,30
      Apr7-B,Q,Who ate it?,1000,46
      May 5,control,Slug guide,1000,31
      May 5,Ask,Seen a snail?,1000,46
      """
  )

  expect apply(tests, [merge_of("Q", "Question")]) fails InputError { .. }
  expect apply(tests, [merge_of("Q", "Ask"), merge_of("Question", "Ask")]) fails InputError { .. }
  expect apply(tests, [merge_of("Q", "Ask")])[1].variants[0].idea == "Ask"
}

// The file first spells "Café talk" in its second test, whose rows come before the first's.
const tagged = header + """
  May,control,News,100,3
  June,control,More news,100,4
  June,Café talk,Coffee?,100,5
  May,CAFÉ TALK,Tea?,100,6
  May,Q,Ready?,100,7
  June,E=mc²,Energy,100,8
  """

fn merges_for(values: [Text]) -> List<Merge> { respell(parse(values), parsing.parse(tagged)) }

test "names are matched as the file's are, and take its first spelling" {
  name = each("café talk", " CAFÉ \u{a0} Talk\t", "Cafe\u{301} ta\u{200b}lk")
  expect merges_for(["{name}=q"]) == [merge_of("Café talk", "Q")]
  expect merges_for(["q={name}"]) == [merge_of("Q", "Café talk")]
}

test "a value is split at its first =, and merges keep the order that they were given in" {
  expect merges_for(["Q=e=mc²", "Café talk=E=mc²"])
    == [merge_of("Q", "E=mc²"), merge_of("Café talk", "E=mc²")]
}

fn problem_with(values: [Text]) -> Text {
  _ = merges_for(values) catch MergeError(e) { return e.message }
  "accepted"
}

test "a value needs two names, which are ideas in the file" {
  (value, problem) = each(
    ("", `takes OLD=NEW, not ""`),
    ("Q", `takes OLD=NEW, not "Q"`),
    ("=Q", `needs a name on each side of the = in "=Q"`),
    ("Q= ", `needs a name on each side of the = in "Q= "`),
    ("\u{a0}\u{200b}=Q", "needs a name on each side of the = in \"\u{a0}\u{200b}=Q\""),
    (" CONTROL=Q", `can't take " CONTROL", which marks a control group`),
    ("Q=control", `can't take "control", which marks a control group`),
    ("Cafe  TALK =Q", `names "Cafe  TALK ", which isn't an idea in the file`),
    ("Q=May", `names "May", which isn't an idea in the file`),
    ("E=mc²=Q", `names "E", which isn't an idea in the file`),
  )

  expect problem_with([value]) == "--merge {problem}"
}

test "a name can't be OLD twice, or both an OLD and a NEW, however it's typed" {
  twice = `--merge has "q " as OLD twice`
  expect problem_with(["Q=Café talk", "q =Café talk"]) == twice
  expect problem_with(["Q=Café talk", "q =E=mc²"]) == twice

  both = `--merge has "Q" as both an OLD and a NEW`
  expect problem_with(["Q= q"]) == both
  expect problem_with(["Q=E=mc²", "Café talk=q"]) == both
  expect problem_with(["Café talk=q", "Q=E=mc²"]) == both
}

// There are few of each, so that tests often share an idea or a control.
type Tag = question | asking | emoji | number
type Clicks = Int where 0 <= it <= 3
data Send { control_clicks: Clicks, first: Tag, second: Tag? }

fn file_of(sends: [Send], new_tags: Map<Tag, Tag>) -> Text {
  var text = copy header
  for at, send in sends {
    text.add("Test {at},control,News,100,{send.control_clicks}\n")
    for place, tag in [some(send.first), send.second].filter_map(tag => tag) {
      text.add("Test {at},{(new_tags.get(tag) else tag).name},Variant {place},100,{place}\n")
    }
  }

  text
}

test "merging gives the tests that retagging the file would, or is refused as that file is" (
  first: Send,
  second: Send,
  third: Send?,
  asked: List<(Tag, Tag)>,
) {
  sends = [some(first), some(second), third].filter_map(send => send)
  tests = parsing.parse(file_of(sends, Map())) catch _ { return }

  // Only the merges that the options allow are kept.
  var new_tags = Map<Tag, Tag>()
  for (old_tag, new_tag) in asked {
    are_tried = [old_tag, new_tag].all(tag => sends.any(s => s.first == tag or s.second == tag))
    is_chained = old_tag == new_tag or new_tags.has(new_tag) or new_tags.values().has(old_tag)
    if are_tried and not is_chained { new_tags[old_tag] = new_tag }
  }

  values = new_tags.map((old_tag, new_tag) => "{old_tag.name}={new_tag.name}".upper_ascii())
  merges = respell(parse(values), tests)
  by_hand = parsing.parse(file_of(sends, new_tags)) catch _ {
    expect apply(tests, merges) fails InputError { .. }
    return
  }

  expect apply(tests, merges) == by_hand
}
