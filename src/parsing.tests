import ./counts { Counts }
import ./sample_files { quoted, refusal }
import ./samples { Small, header }

fn group(subject: Str, clicks: Int, recipients: Int) -> Group {
  Group { subject, counts: Counts { clicks, recipients } }
}

// Cells that a careless reader might take for a comment, a header, a control or several cells.
table Awkward | cell: Str {
  plain       | "Plain"
  comment     | "# 1"
  heading     | "idea"
  nearly      | "control tone"
  split       | "a, b; c|d"
  quoted      | "\"Hi\" 🌷"
}

data Entry { test: Awkward, idea: Awkward, subject: Awkward, sent: Small }

fn csv_line(test: Str, idea: Str, sent: Group) -> Text {
  cells = [test, idea, sent.subject[..]].map(cell => quoted(cell))
  "{cells.join(",")},{sent.counts.recipients},{sent.counts.clicks}\n"
}

test "rows are gathered into tests, wherever they stand and however names are capitalized" {
  rows = """
    May,Ask a question,Ready?,100,9
    June,Control,June news,200,0
    may ,control,May news,110,5
    JUNE,ask  a Question,"Hot, isn't it?",210,210
    May,Emoji,May 🌷,90,4
    """

  expect parse(header + rows) == [
    Test {
      name: "May",
      control: group("May news", 5, 110),
      variants: [
        Variant { idea: "Ask a question", group: group("Ready?", 9, 100) },
        Variant { idea: "Emoji", group: group("May 🌷", 4, 90) },
      ],
    },
    Test {
      name: "June",
      control: group("June news", 0, 200),
      variants: [Variant { idea: "Ask a question", group: group("Hot, isn't it?", 210, 210) }],
    },
  ]
}

test "names ignore case and odd spaces in any alphabet, but subjects keep their case" {
  rows = "Été,control,News,10,1\nÉTÉ\u{a0},Émoji,\u{a0}NEWS,20,2\nété,éMOJI,news,30,3\n"
  variants: List<Variant> = [
    Variant { idea: "Émoji", group: group("NEWS", 2, 20) },
    Variant { idea: "Émoji", group: group("news", 3, 30) },
  ]

  expect parse(header + rows) == [Test { name: "Été", control: group("News", 1, 10), variants }]
}

test "every row that's written is read back, in its own test" (first: Entry, more: List<Entry>) {
  var text = copy header, tests = Map<Text, Test>()
  for at, entry in [first] + more {
    (name, idea) = (entry.test.cell, entry.idea.cell)
    sent = Group { subject: "{entry.subject.cell} {at}", counts: entry.sent.counts() }
    text.add(csv_line(name, idea, sent))

    control = group("Usual", at, 1000 + at)
    if not tests.has(name) { text.add(csv_line(name, "control", control)) }
    edit test = tests.get_or_insert(name, Test { name, control, variants: [] })
    test.variants.push(Variant { idea, group: sent })
  }

  expect parse(text) == tests.values()
}

test "a test needs both a control and a variant" {
  expect refusal(header + "May,control,News,10,1") == `line 2: test "May" has no variant`
  expect refusal(header + "May,Emoji,Hi,10,1")
    == `line 2: test "May" has no row whose idea is "control"`
}
