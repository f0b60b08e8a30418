import ./sample_files { Gap, Hidden, Typing, cells_of, may_rows, refusal }
import ./samples { Small, header }

fn group(subject: Str, clicks: Int, recipients: Int) -> Group {
  Group { subject, counts: Counts { clicks, recipients } }
}

test "rows are gathered into tests, wherever they stand and however names are capitalized" {
  rows = """
    May,Ask a question,Ready?,100,9
    June,Control,June news,200,0
    may ,control,May news,110,5
    JUNE,ask  a Question,"Hot, isn't it?",210,210
    May,Emoji,May 🌷,90,4
    """

  expect parse(header + rows) == [
    Test {
      name: "May",
      control: group("May news", 5, 110),
      variants: [
        Variant { idea: "Ask a question", group: group("Ready?", 9, 100) },
        Variant { idea: "Emoji", group: group("May 🌷", 4, 90) },
      ],
    },
    Test {
      name: "June",
      control: group("June news", 0, 200),
      variants: [Variant { idea: "Ask a question", group: group("Hot, isn't it?", 210, 210) }],
    },
  ]
}

test "a spreadsheet's export is read, with its extra columns and empty rows" {
  exported = "\u{feff}Clicks;Sent on; Recipients ;Subject;Idea;Test\r\n"
    + "5;1 May;110;News;control;May\r\n;;;;;\r\n 9 ;1 May;100;Ready?;Question;May\r\n"
  expect parse(exported) == parse(header + "May,control,News,110,5\nMay,Question,Ready?,100,9")
}

test "cells may be separated by semicolons, tabs or bars" {
  rows = header + may_rows
  expect parse(rows.replace(",", each(";", "\t", "|"))) == parse(rows)
}

test "names ignore case and odd spaces in any alphabet, but subjects keep their case" {
  rows = "Été,control,News,10,1\nÉTÉ\u{a0},Émoji,\u{a0}NEWS,20,2\nété,éMOJI,news,30,3\n"
  variants: List<Variant> = [
    Variant { idea: "Émoji", group: group("NEWS", 2, 20) },
    Variant { idea: "Émoji", group: group("news", 3, 30) },
  ]

  expect parse(header + rows) == [Test { name: "Été", control: group("News", 1, 10), variants }]
}

test "the limit of a trillion recipients is on the whole file" {
  rows = header + "May,control,A,400000000000,0\nMay,Q,B,400000000000,0\nJune,control,C,1,0\n"
  expect refusal(rows + "June,Q,D,199999999999,0") == "accepted"
  expect refusal(rows + "June,Q,D,200000000000,0")
    == "line 5: the file has more than 1,000,000,000,000 recipients"
}

// Cells that a careless reader might take for a comment, a header, a control or several cells.
table Awkward | cell: Str {
  plain       | "Plain"
  comment     | "# 1"
  heading     | "idea"
  nearly      | "control tone"
  split       | "a, b; c|d"
  quoted      | "\"Hi\" 🌷"
}

data Entry { test: Awkward, idea: Awkward, subject: Awkward, sent: Small }

fn csv_line(test: Str, idea: Str, sent: Group) -> Text {
  cells = [test, idea, sent.subject[..]].map(cell => quoted(cell))
  "{cells.join(",")},{sent.counts.recipients},{sent.counts.clicks}\n"
}

test "every row that's written is read back, in its own test" (first: Entry, more: List<Entry>) {
  var text = copy header, tests = Map<Text, Test>()
  for at, entry in [first] + more {
    (name, idea) = (entry.test.cell, entry.idea.cell)
    sent = Group { subject: "{entry.subject.cell} {at}", counts: entry.sent.counts() }
    text.add(csv_line(name, idea, sent))

    control = group("Usual", at, 1000 + at)
    if not tests.has(name) { text.add(csv_line(name, "control", control)) }
    edit test = tests.get_or_insert(name, Test { name, control, variants: [] })
    test.variants.push(Variant { idea, group: sent })
  }

  expect parse(text) == tests.values()
}

test "a file without tests is refused" {
  hint = "the first line must name test, idea, subject, recipients, clicks"
  expect refusal("") == "there's no test column; {hint}"
  expect refusal("test,idea,subject,recipients\n") == "there's no clicks column; {hint}"
  expect refusal(header) == "there are no tests under the header"
}

test "a row that can't be right is refused, with its line" {
  (row, problem) = each(
    (",Emoji,Hi,10,1", "the test cell is blank"),
    ("May, ,Hi,10,1", `the idea cell is blank; a control group's is "control"`),
    ("May,Emoji,,10,1", "the subject cell is blank"),
    ("May,Emoji,Hi,10,", "the clicks cell is blank"),
    ("May,Emoji,Hi,10,2.5%", `clicks must be a whole number such as 1200, not "2.5%"`),
    (`May,Emoji,Hi,"1,200",1`, `recipients must be a whole number such as 1200, not "1,200"`),
    ("May,Emoji,Hi,10,-1", "clicks can't be negative"),
    ("May,Emoji,Hi,0,0", "a group needs at least one recipient"),
    ("May,Emoji,Hi,10,11", "there are more clicks than recipients; count each person once"),
    ("May,Emoji,Hi,999999999991,1", "the file has more than 1,000,000,000,000 recipients"),
    ("May,Emoji,News,10,1", `test "May" already has the subject "News"`),
    ("May,CONTROL,Hi,10,1", `test "May" already has a control group`),
    ("May,Emoji,Hi, you,10,1", "a row has a different number of cells than the header"),
  )

  expect refusal("{header}May,control,News,10,1\n{row}\n") == "line 3: {problem}"
}

test "a test needs both a control and a variant" {
  expect refusal(header + "May,control,News,10,1") == `line 2: test "May" has no variant`
  expect refusal(header + "May,Emoji,Hi,10,1")
    == `line 2: test "May" has no row whose idea is "control"`
}

test "damaged input is read or refused, without a crash" (position: u8, new_char: Char?) {
  valid = header + "May,control,News,10,1\nMay,Emoji,\"Hi, you\",12,3\n"
  at = Int(position) % valid.size
  damaged = if new_char is some(char) {
    "{valid[..at]}{char}{valid[at + 1..]}"
  } else {
    valid[..at]
  }

  expect not refusal(damaged).is_empty()
}

test "other columns may share a name" {
  wider = header.replace("\n", ",%,%\n") + may_rows.replace("\n", ",1,2\n")
  expect refusal(wider) == "accepted"
}

test "an empty row needn't have as many cells as the header, or come after it" {
  text = each(header + may_rows + " \n", header + ",,\n" + may_rows, ",,,,\n" + header + may_rows)
  expect refusal(text) == "accepted"
}

table Separator | text: Str {
  comma         | ","
  semicolon     | ";"
  tab           | "\t"
  bar           | "|"
}

table Extra | heading: Str {
  unnamed   | ""
  notes     | "Notes"
  lower     | "notes"
  percent   | "%"
}

type Few = Int where 0 <= it <= 7

// An empty row goes before one of the three lines, or after them all.
data EmptyRow { place: Few, separators: Few, has_spaces: Bool }

test "other columns and empty rows change nothing, wherever they are" (
  separator: Separator,
  extras: List<(Few, Extra)>,
  empty_rows: List<EmptyRow>,
) {
  var rows = cells_of(header + may_rows)
  for (place, extra) in extras {
    for at, edit row in rows {
      row.insert(place % (row.size + 1), if at == 0 { extra.heading } else { "7" })
    }
  }

  var lines = rows.map(row => row.join(separator.text)) + [""]
  for empty in empty_rows {
    cells = List.filled(empty.separators + 1, if empty.has_spaces { " " } else { "" })
    lines[empty.place % 4].insert(0, "{cells.join(separator.text)}\n")
  }

  expect parse(lines.join("\n")) == parse(header + may_rows)
}

test "a column that's needed can't appear twice" {
  text = header.replace("\n", ",Clicks\n") + may_rows.replace("\n", ",1\n")
  expect refusal(text) == "line 1: two columns have the same name"
}

// There are few of each, so that tests often match.
table Control | subject: Str | clicks: Int | recipients: Int {
  usual       | "Our news"   | 3           | 100
  upper_case  | "Our News"   | 3           | 100
  more_clicks | "Our news"   | 4           | 100
  more_people | "Our news"   | 3           | 101
}

type Tag = question | emoji | number
data Send { control: Control, typing: Typing, first: Tag, second: Tag }

fn Send.tried(self, tag: Tag) -> Bool { tag == @first or tag == @second }

test "a file is refused just when a pooled total would have a control twice" (
  first: Send,
  second: Send,
  third: Send?,
) {
  var sends: List<Send> = [first, second]
  if third is some(last) { sends.push(last) }

  var text = copy header
  for at, send in sends {
    control = send.control
    subject = send.typing.cell(control.subject)
    text.add("Test {at},{send.first.name},One,50,2\n")
    text.add("Test {at},control,{subject},{control.recipients},{control.clicks}\n")
    text.add("Test {at},{send.second.name.upper_ascii()},Two,50,1\n")
  }

  counts_twice = Tag.all.any(tag => {
    controls = sends.filter(send => send.tried(tag)).map(send => send.control)
    Set.of(controls).size < controls.size
  })

  expect if counts_twice {
    refusal(text).contains("have an idea in common")
  } else {
    refusal(text) == "accepted"
  }
}

test "a copied control is reported on the later control's line, wherever its test began" {
  rows = """
    May,Question,Ready?,100,9
    June,control,News,100,3
    June,Emoji,Hi 🌷,100,4
    July,control,News,100,3
    July,Number,5 tips,100,4
    May,control,News,100,3
    May,Number,7 tips,100,4
    """

  expect refusal(header + rows).starts_with(`line 7: tests "May" and "July" have an idea in common`)
}

table Break | text: Str {
  lf        | "\n"
  cr_lf     | "\r\n"
  cr        | "\r"
  blank     | "\n \u{200d}\n"
}

table Column | heading: Str {
  test       | "test"
  idea       | "idea"
  subject    | "subject"
  recipients | "recipients"
  clicks     | "clicks"
}

const three_variants = header
  + "May,control,News,100,3\nMay,Praise,Best yet,100,4\n"
  + "May,Question,Ready?,100,5\nMay,Number,Pots up to 12,100,6\n"

test "a quote that's closed on a later row is refused, whichever cells the two are in" {
  (opening_row, closing_row) = each((1, 2), (1, 4), (2, 3), (2, 4), (3, 4))
  (opening, closing) = (each(Column.all), each(Column.all))
  var rows = cells_of(three_variants)
  rows[opening_row][Int(opening)].insert(0, "\"")
  rows[closing_row][Int(closing)].add("\"")

  expect refusal(rows.map(row => row.join(",")).join(each("\n", "\r\n")))
    == "line {opening_row + 1}: the {opening.heading} cell has a line break inside it;"
      + " look for a stray quote"
}

// The file, with an extra first column, and the last row's cell in one column rewritten.
fn with_last_cell(column: Column, remark: Str, rewrite: fn(Str) -> Text) -> Text {
  var rows = cells_of(three_variants)
  rows[4][Int(column)] = "\"{rewrite(rows[4][Int(column)])}\""
  "Remarks,{header}" + rows[1..].map(row => "\"{remark}\",{row.join(",")}\n").join("")
}

test "a line break is refused just when it's between visible text in one of the five columns" (
  column: Column,
  line_break: Break,
  gap: Gap,
  hidden: Hidden,
) {
  unseen = "{gap.text}{hidden.text}"
  padded = "{unseen}{line_break.text}{unseen}"
  at_the_ends = with_last_cell(column, "Late{padded}again", cell => "{padded}{cell}{padded}")
  expect parse(at_the_ends) == parse(three_variants)

  // Each row takes two lines, so the last one begins on line 8.
  expect refusal(with_last_cell(column, "Late\nagain", cell => "{cell}{padded}0"))
    == "line 8: the {column.heading} cell has a line break inside it; look for a stray quote"
}

fn quoted(cell: Str) -> Text { "\"{cell.replace("\"", "\"\"")}\"" }

// A line of a remark, which may look like a row or a header with any separator.
data RemarkLine { separator: Separator, words: Few, has_quotes: Bool, ending: Break }

fn remark_of(lines: [RemarkLine]) -> Text {
  words: List<Text> = columns + ["late", "3,0"]
  var remark = ""
  for line in lines {
    text = words[..line.words].join(line.separator.text)
    remark.add("{if line.has_quotes { quoted(text) } else { text }}{line.ending.text}")
  }

  remark
}

test "quoted remarks change nothing, whatever they hold and whichever column they're in" (
  separator: Separator,
  place: Few,
  heading: List<RemarkLine>,
  remarks: (List<RemarkLine>, List<RemarkLine>),
  has_empty_row: Bool,
) {
  cells = ["Remarks {remark_of(heading)}", remark_of(remarks.0), remark_of(remarks.1)]
  var rows = cells_of(header + may_rows)
  for at, edit row in rows { row.insert(place % 6, quoted(cells[at])) }
  if has_empty_row { rows.insert(place % 3, [quoted("")]) }

  text = rows.map(row => row.join(separator.text)).join("\n")
  expect refusal(text) == "accepted" and parse(text) == parse(header + may_rows)
}

test "if two separators name the five columns, a comma comes first, then ; and tab and |" {
  (one, other) = (each(Separator.all), each(Separator.all))
  if one == other { return }

  // Each separator reads the other's half of a line as one more cell.
  by_one = cells_of(header + may_rows)
  by_other = cells_of(header + may_rows.replace("May", "June"))
  var text = ""
  for at, row in by_one {
    text.add("{row.join(one.text)}{one.text}x{other.text}{by_other[at].join(other.text)}\n")
  }

  expect parse(text)[0].name == if Int(one) < Int(other) { "May" } else { "June" }
}

test "a header that lacks a column, or repeats one, is refused with any separator" {
  (separator, column) = (each(Separator.all), each(Column.all))
  lacking = header.replace(column.heading, "other") + may_rows
  expect refusal(lacking.replace(",", separator.text)).starts_with("there's no {column.heading} ")

  repeating = "{column.heading},{header}{may_rows}"
  expect refusal(repeating.replace(",", separator.text)) == "line 1: two columns have the same name"
}
