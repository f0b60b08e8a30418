import ./parsing { parse }
import ./sample_files { Gap, Hidden, cells_of, may_rows, quoted, refusal }
import ./samples { header }

table Separator | text: Str {
  comma         | ","
  semicolon     | ";"
  tab           | "\t"
  bar           | "|"
}

table Column | heading: Str {
  test       | "test"
  idea       | "idea"
  subject    | "subject"
  recipients | "recipients"
  clicks     | "clicks"
}

table Extra | heading: Str {
  unnamed   | ""
  notes     | "Notes"
  lower     | "notes"
  percent   | "%"
}

table Break | text: Str {
  lf        | "\n"
  cr_lf     | "\r\n"
  cr        | "\r"
  blank     | "\n \u{200d}\n"
}

type Few = Int where 0 <= it <= 7

// An empty row goes before one of the three lines, or after them all.
data EmptyRow { place: Few, separators: Few, has_spaces: Bool }

// A line of a remark, which may look like a row or a header with any separator.
data RemarkLine { separator: Separator, words: Few, has_quotes: Bool, ending: Break }

fn remark_of(lines: [RemarkLine]) -> Text {
  words: List<Text> = columns + ["late", "3,0"]
  var remark = ""
  for line in lines {
    text = words[..line.words].join(line.separator.text)
    remark.add("{if line.has_quotes { quoted(text) } else { text }}{line.ending.text}")
  }

  remark
}

const three_variants = header
  + "May,control,News,100,3\nMay,Praise,Best yet,100,4\n"
  + "May,Question,Ready?,100,5\nMay,Number,Pots up to 12,100,6\n"

// The file, with an extra first column, and the last row's cell in one column rewritten.
fn with_last_cell(column: Column, remark: Str, rewrite: fn(Str) -> Text) -> Text {
  var rows = cells_of(three_variants)
  rows[4][Int(column)] = "\"{rewrite(rows[4][Int(column)])}\""
  "Remarks,{header}" + rows[1..].map(row => "\"{remark}\",{row.join(",")}\n").join("")
}

// The header and the separator.

test "a file without tests is refused" {
  hint = "the first line must name test, idea, subject, recipients, clicks"
  expect refusal("") == "there's no test column; {hint}"
  expect refusal("test,idea,subject,recipients\n") == "there's no clicks column; {hint}"
  expect refusal(header) == "there are no tests under the header"
}

test "a column that's needed can't appear twice" {
  text = header.replace("\n", ",Clicks\n") + may_rows.replace("\n", ",1\n")
  expect refusal(text) == "line 1: two columns have the same name"
}

test "a header that lacks a column, or repeats one, is refused with any separator" {
  (separator, column) = (each(Separator.all), each(Column.all))
  lacking = header.replace(column.heading, "other") + may_rows
  expect refusal(lacking.replace(",", separator.text)).starts_with("there's no {column.heading} ")

  repeating = "{column.heading},{header}{may_rows}"
  expect refusal(repeating.replace(",", separator.text)) == "line 1: two columns have the same name"
}

test "cells may be separated by semicolons, tabs or bars" {
  rows = header + may_rows
  expect parse(rows.replace(",", each(";", "\t", "|"))) == parse(rows)
}

test "if two separators name the five columns, a comma comes first, then ; and tab and |" {
  (one, other) = (each(Separator.all), each(Separator.all))
  if one == other { return }

  // Each separator reads the other's half of a line as one more cell.
  by_one = cells_of(header + may_rows)
  by_other = cells_of(header + may_rows.replace("May", "June"))
  var text = ""
  for at, row in by_one {
    text.add("{row.join(one.text)}{one.text}x{other.text}{by_other[at].join(other.text)}\n")
  }

  expect parse(text)[0].name == if Int(one) < Int(other) { "May" } else { "June" }
}

// Other columns and empty rows.

test "a spreadsheet's export is read, with its extra columns and empty rows" {
  exported = "\u{feff}Clicks;Sent on; Recipients ;Subject;Idea;Test\r\n"
    + "5;1 May;110;News;control;May\r\n;;;;;\r\n 9 ;1 May;100;Ready?;Question;May\r\n"
  expect parse(exported) == parse(header + "May,control,News,110,5\nMay,Question,Ready?,100,9")
}

test "other columns may share a name" {
  wider = header.replace("\n", ",%,%\n") + may_rows.replace("\n", ",1,2\n")
  expect refusal(wider) == "accepted"
}

test "an empty row needn't have as many cells as the header, or come after it" {
  text = each(header + may_rows + " \n", header + ",,\n" + may_rows, ",,,,\n" + header + may_rows)
  expect refusal(text) == "accepted"
}

test "other columns and empty rows change nothing, wherever they are" (
  separator: Separator,
  extras: List<(Few, Extra)>,
  empty_rows: List<EmptyRow>,
) {
  var rows = cells_of(header + may_rows)
  for (place, extra) in extras {
    for at, edit row in rows {
      row.insert(place % (row.size + 1), if at == 0 { extra.heading } else { "7" })
    }
  }

  var lines = rows.map(row => row.join(separator.text)) + [""]
  for empty in empty_rows {
    cells = List.filled(empty.separators + 1, if empty.has_spaces { " " } else { "" })
    lines[empty.place % 4].insert(0, "{cells.join(separator.text)}\n")
  }

  expect parse(lines.join("\n")) == parse(header + may_rows)
}

test "quoted remarks change nothing, whatever they hold and whichever column they're in" (
  separator: Separator,
  place: Few,
  heading: List<RemarkLine>,
  remarks: (List<RemarkLine>, List<RemarkLine>),
  has_empty_row: Bool,
) {
  cells = ["Remarks {remark_of(heading)}", remark_of(remarks.0), remark_of(remarks.1)]
  var rows = cells_of(header + may_rows)
  for at, edit row in rows { row.insert(place % 6, quoted(cells[at])) }
  if has_empty_row { rows.insert(place % 3, [quoted("")]) }

  text = rows.map(row => row.join(separator.text)).join("\n")
  expect refusal(text) == "accepted" and parse(text) == parse(header + may_rows)
}

// Line breaks and stray quotes.

test "a quote that's closed on a later row is refused, whichever cells the two are in" {
  (opening_row, closing_row) = each((1, 2), (1, 4), (2, 3), (2, 4), (3, 4))
  (opening, closing) = (each(Column.all), each(Column.all))
  var rows = cells_of(three_variants)
  rows[opening_row][Int(opening)].insert(0, "\"")
  rows[closing_row][Int(closing)].add("\"")

  expect refusal(rows.map(row => row.join(",")).join(each("\n", "\r\n")))
    == "line {opening_row + 1}: the {opening.heading} cell has a line break inside it;"
      + " look for a stray quote"
}

test "a line break is refused just when it's between visible text in one of the five columns" (
  column: Column,
  line_break: Break,
  gap: Gap,
  hidden: Hidden,
) {
  unseen = "{gap.text}{hidden.text}"
  padded = "{unseen}{line_break.text}{unseen}"
  at_the_ends = with_last_cell(column, "Late{padded}again", cell => "{padded}{cell}{padded}")
  expect parse(at_the_ends) == parse(three_variants)

  // Each row takes two lines, so the last one begins on line 8.
  expect refusal(with_last_cell(column, "Late\nagain", cell => "{cell}{padded}0"))
    == "line 8: the {column.heading} cell has a line break inside it; look for a stray quote"
}

// Rows that can't be right.

test "a row that can't be right is refused, with its line" {
  (row, problem) = each(
    (",Emoji,Hi,10,1", "the test cell is blank"),
    ("May, ,Hi,10,1", `the idea cell is blank; a control group's is "control"`),
    ("May,Emoji,,10,1", "the subject cell is blank"),
    ("May,Emoji,Hi,10,", "the clicks cell is blank"),
    ("May,Emoji,Hi,10,2.5%", `clicks must be a whole number such as 1200, not "2.5%"`),
    (`May,Emoji,Hi,"1,200",1`, `recipients must be a whole number such as 1200, not "1,200"`),
    ("May,Emoji,Hi,10,-1", "clicks can't be negative"),
    ("May,Emoji,Hi,0,0", "a group needs at least one recipient"),
    ("May,Emoji,Hi,10,11", "there are more clicks than recipients; count each person once"),
    ("May,Emoji,Hi,999999999991,1", "the file has more than 1,000,000,000,000 recipients"),
    ("May,Emoji,News,10,1", `test "May" already has the subject "News"`),
    ("May,CONTROL,Hi,10,1", `test "May" already has a control group`),
    ("May,Emoji,Hi, you,10,1", "a row has a different number of cells than the header"),
  )

  expect refusal("{header}May,control,News,10,1\n{row}\n") == "line 3: {problem}"
}

test "the limit of a trillion recipients is on the whole file" {
  rows = header + "May,control,A,400000000000,0\nMay,Q,B,400000000000,0\nJune,control,C,1,0\n"
  expect refusal(rows + "June,Q,D,199999999999,0") == "accepted"
  expect refusal(rows + "June,Q,D,200000000000,0")
    == "line 5: the file has more than 1,000,000,000,000 recipients"
}

test "damaged input is read or refused, without a crash" (position: u8, new_char: Char?) {
  valid = header + "May,control,News,10,1\nMay,Emoji,\"Hi, you\",12,3\n"
  at = Int(position) % valid.size
  damaged = if new_char is some(char) {
    "{valid[..at]}{char}{valid[at + 1..]}"
  } else {
    valid[..at]
  }

  expect not refusal(damaged).is_empty()
}
