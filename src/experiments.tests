const header = "test,idea,subject,recipients,clicks\n"

fn group(subject: Str, clicks: Int, recipients: Int) -> Group {
  Group { subject, counts: Counts { clicks, recipients } }
}

fn refusal(text: Str) -> Text {
  _ = parse(text) catch e { return e.message }
  "accepted"
}

test "rows are gathered into tests, wherever they stand and however names are capitalized" {
  rows = """
    May,Ask a question,Ready?,100,9
    June,Control,June news,200,0
    may ,control,May news,110,5
    JUNE,ask  a Question,"Hot, isn't it?",210,210
    May,Emoji,May 🌷,90,4
    """

  expect parse(header + rows) == [
    Test {
      name: "May",
      control: group("May news", 5, 110),
      variants: [
        Variant { idea: "Ask a question", group: group("Ready?", 9, 100) },
        Variant { idea: "Emoji", group: group("May 🌷", 4, 90) },
      ],
    },
    Test {
      name: "June",
      control: group("June news", 0, 200),
      variants: [Variant { idea: "Ask a question", group: group("Hot, isn't it?", 210, 210) }],
    },
  ]
}

test "a spreadsheet's export is read, with its extra columns and empty rows" {
  exported = "\u{feff}Clicks;Sent on; Recipients ;Subject;Idea;Test\r\n"
    + "5;1 May;110;News;control;May\r\n;;;;;\r\n 9 ;1 May;100;Ready?;Question;May\r\n"
  expect parse(exported) == parse(header + "May,control,News,110,5\nMay,Question,Ready?,100,9")
}

test "a file without tests is refused" {
  hint = "the first line must name test, idea, subject, recipients, clicks"
  expect refusal("") == "there's no test column; {hint}"
  expect refusal("test,idea,subject,recipients\n") == "there's no clicks column; {hint}"
  expect refusal(header) == "there are no tests under the header"
}

test "a row that can't be right is refused, with its line" {
  (row, problem) = each(
    (",Emoji,Hi,10,1", "the test cell is blank"),
    ("May, ,Hi,10,1", `the idea cell is blank; a control group's is "control"`),
    ("May,Emoji,,10,1", "the subject cell is blank"),
    ("May,Emoji,Hi,10,", "the clicks cell is blank"),
    ("May,Emoji,Hi,10,2.5%", `clicks must be a whole number such as 1200, not "2.5%"`),
    (`May,Emoji,Hi,"1,200",1`, `recipients must be a whole number such as 1200, not "1,200"`),
    ("May,Emoji,Hi,10,-1", "clicks can't be negative"),
    ("May,Emoji,Hi,0,0", "a group needs at least one recipient"),
    ("May,Emoji,Hi,10,11", "there are more clicks than recipients; count each person once"),
    ("May,Emoji,Hi,999999999991,1", "the file has more than 1,000,000,000,000 recipients"),
    ("May,Emoji,News,10,1", `test "May" already has the subject "News"`),
    ("May,CONTROL,Hi,10,1", `test "May" already has a control group`),
    ("May,Emoji,Hi, you,10,1", "a row has a different number of cells than the header"),
  )

  expect refusal("{header}May,control,News,10,1\n{row}\n") == "line 3: {problem}"
}

test "a test needs both a control and a variant" {
  expect refusal(header + "May,control,News,10,1") == `line 2: test "May" has no variant`
  expect refusal(header + "May,Emoji,Hi,10,1")
    == `line 2: test "May" has no row whose idea is "control"`
}

test "damaged input is read or refused, without a crash" (position: u8, new_char: Char?) {
  valid = header + "May,control,News,10,1\nMay,Emoji,\"Hi, you\",12,3\n"
  at = Int(position) % valid.size
  damaged = if new_char is some(char) {
    "{valid[..at]}{char}{valid[at + 1..]}"
  } else {
    valid[..at]
  }

  expect not refusal(damaged).is_empty()
}
