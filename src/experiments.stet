// Reads the team's CSV file into tests, each with one control group and its variants.
import csv
import unicode
import ./counts { Counts, max_recipients }
import ./tidying { key_of, tidy }

// The people who were sent one subject line.
pub data Group { subject: Text, counts: Counts }

// Each idea has one spelling throughout a file, so ideas can be compared with ==.
pub data Variant { idea: Text, group: Group }

pub data Test { name: Text, control: Group, variants: List<Variant> }

pub data InputError { message: Text }

fn error_on(line: Int, problem: Str) -> InputError {
  InputError { message: "line {line}: {problem}" }
}

const columns: List<Text> = ["test", "idea", "subject", "recipients", "clicks"]

// What a control group has in place of an idea.
pub const control_tag = "control"

// In order of preference.
const separators: List<csv.Separator> = [',', ';', '\t', '|']

// All that an empty row can hold, whichever separator the file has.
const padding = ascii_set(",;\t| ")

data Row { line: Int, test_name: Text, idea: Text, group: Group }

// Pooling an idea that both tests tried would count what may be one group twice.
spec fn would_pool_one_control(first: Test, second: Test) -> Bool {
  first.control == second.control
    and first.variants.any(one => second.variants.any(other => one.idea == other.idea))
}

pub spec fn has_copied_control(tests: [Test]) -> Bool {
  any later in 0..tests.size {
    any earlier in 0..later { would_pool_one_control(tests[earlier], tests[later]) }
  }
}

pub const copied_control_hint = "if that was one send, use one test name and one control row, or"
  + " else give the controls different subjects, such as by adding the date"

// Returns the tests in the order that the file first names them.
pub fn parse(text: Str) -> List<Test> {
  claim if succeeds { not has_copied_control(result) }

  rows = read_rows(text) catch csv.ParseError(e) { fail error_on(e.line, "{e.kind.message()}") }
  if rows.is_empty() {
    fail InputError { message: "there are no tests under the header" }
  }

  var rows_by_test = Map<Text, List<Row>>()
  for row in take rows { rows_by_test.get_or_insert(row.test_name, []).push(row) }

  tests = rows_by_test.map((name, test_rows) => assemble_test(name, test_rows))
  if find_copied_control(tests) is some((first, second)) {
    fail error_on(
      max(control_line(rows_by_test, first), control_line(rows_by_test, second)),
      "tests \"{first}\" and \"{second}\" have an idea in common, and controls with the same"
        + " subject, recipients and clicks; {copied_control_hint}",
    )
  }

  tests
}

// Returns the names of two tests that tried one idea against the same control.
pub fn find_copied_control(tests: [Test]) -> (Text, Text)? {
  claim (result is not none) == has_copied_control(tests)

  var first_tests = Map<(Text, Group), Int>()
  for at, test in tests {
    // A copy among the earlier tests would have ended the search.
    invariant not has_copied_control(tests[..at])
    invariant every done in 0..at {
      every tried in tests[done].variants {
        first_tests.get((tried.idea, tests[done].control)) == done
      }
    }

    for variant in test.variants {
      invariant every (idea, control), user in first_tests {
        0 <= user <= at
          and tests[user].control == control
          and tests[user].variants.any(tried => tried.idea == idea)
      }

      first = first_tests.get_or_insert((variant.idea, test.control), at)
      if first != at { return (tests[first].name, test.name) }
    }
  }

  none
}

fn control_line(rows_by_test: Map<Text, List<Row>>, test_name: Str) -> Int {
  control = rows_by_test.get(test_name)?.first_where(row => row.is_control())
    else panic("every test was assembled from rows with a control")
  control.line
}

// The file's rows that aren't empty. csv's named reader won't do, since it refuses empty rows of
// the wrong width, and repeated names among the columns that are ignored.
type Sheet { reader: csv.Reader, headings: List<Text> }

fn Sheet.open(text: Str) -> Sheet {
  // If no separator gives the five columns, the guess only decides how the file is refused.
  separator = separators.first_where(candidate => names_every_column(text, candidate))
    else guess_separator(text)
  var reader = csv.reader(text, separator)
  headings = read_headings(edit reader)
  for column in columns {
    match headings.count(heading => heading == column) {
      0 => fail InputError {
        message: "there's no {column} column; the first line must name {columns.join(", ")}",
      }
      1 => {}
      else => fail error_on(reader.line, "two columns have the same name")
    }
  }

  Sheet { reader, headings }
}

fn read_headings(edit reader: csv.Reader) -> List<Text> {
  if next_filled_row(edit reader) { reader.row.map(heading => key_of(heading)) } else { [] }
}

fn names_every_column(text: Str, separator: csv.Separator) -> Bool {
  var reader = csv.reader(text, separator)

  // A quoted heading is a mistake to a reader with the wrong separator.
  headings = read_headings(edit reader) catch csv.ParseError(_) { return false }
  columns.all(column => headings.has(column))
}

// Empty rows are left out, since they would mislead the guess.
fn guess_separator(text: Str) -> csv.Separator {
  filled = text.lines().filter(line => not tidy(line).trim_chars(padding).is_empty())
  csv.guess_separator(filled.join("\n"))
}

fn next_filled_row(edit reader: csv.Reader) -> Bool {
  while reader.next() {
    if reader.row.any(cell => not tidy(cell).is_empty()) { return true }
  }

  false
}

fn Sheet.next(edit self) -> Bool {
  if not next_filled_row(edit @reader) { return false }

  // Two stray quotes make one cell of all the rows between them. That can change the row's width
  // too, so it's looked for first.
  for at, cell in @reader.row {
    if @headings.get(at) is some(column) and columns.has(column) and has_inner_break(cell) {
      fail error_on(@line(), "the {column} cell has a line break inside it; look for a stray quote")
    }
  }

  if @reader.row.size != @headings.size {
    fail error_on(@line(), "a row has a different number of cells than the header")
  }

  true
}

fn has_inner_break(cell: Str) -> Bool {
  inner = unicode.trim_where(cell, char => char.is_space() or unicode.is_default_ignorable(char))
  inner.has('\n') or inner.has('\r')
}

fn Sheet.line(self) -> Int { @reader.line }

fn Sheet.cell(self, column: Str) -> Text {
  at = @headings.find(column) else panic("the header was checked for every column")
  tidy(@reader.row[at])
}

fn read_rows(text: Str) -> List<Row> {
  var sheet = Sheet.open(text)
  var rows = List<Row>(), test_names = Spellings {}, ideas = Spellings {}, total_recipients = 0
  while sheet.next() {
    test_name = test_names.first_used(read_text(sheet, "test"))
    idea = ideas.first_used(read_text(sheet, "idea"))
    subject = read_text(sheet, "subject")
    counts = read_counts(sheet, max_recipients - total_recipients)
    total_recipients += counts.recipients
    rows.push(Row { line: sheet.line(), test_name, idea, group: Group { subject, counts } })
  }

  rows
}

// Names that differ only in case are the same name.
type Spellings { by_key: Map<Text, Text> = Map() }

fn Spellings.first_used(edit self, name: Str) -> Text {
  @by_key.get_or_insert(unicode.name_key(name), name)
}

fn read_text(sheet: Sheet, column: Str) -> Text {
  text = sheet.cell(column)
  if text.is_empty() {
    hint = if column == "idea" { "; a control group's is \"{control_tag}\"" } else { "" }
    fail error_on(sheet.line(), "the {column} cell is blank{hint}")
  }

  text
}

fn read_number(sheet: Sheet, column: Str) -> Int {
  cell = read_text(sheet, column)
  number = cell.to_int()
    else fail error_on(sheet.line(), "{column} must be a whole number such as 1200, not \"{cell}\"")

  if number < 0 { fail error_on(sheet.line(), "{column} can't be negative") }
  number
}

// The limit is on the whole file's recipients, so that any total of its groups is a valid count.
fn read_counts(sheet: Sheet, recipients_left: Int) -> Counts {
  recipients = read_number(sheet, "recipients")
  clicks = read_number(sheet, "clicks")
  if recipients == 0 {
    fail error_on(sheet.line(), "a group needs at least one recipient")
  }

  if recipients > recipients_left {
    fail error_on(sheet.line(), "the file has more than {max_recipients.with_commas()} recipients")
  }

  if clicks > recipients {
    fail error_on(sheet.line(), "there are more clicks than recipients; count each person once")
  }

  Counts { clicks, recipients }
}

fn Row.is_control(self) -> Bool { unicode.name_key(@idea) == control_tag }

fn assemble_test(name: Str, rows: [Row]) -> Test {
  // One row is the control, and each of the others is a variant.
  claim if succeeds {
    result.variants.size == rows.size - 1
      and rows.any(row => row.is_control() and row.group == result.control)
      and every row in rows {
        row.is_control()
          or result.variants.any(variant => variant.idea == row.idea and variant.group == row.group)
      }
  }

  var control: Group? = none, variants = List<Variant>(), subjects = Set<Text>()
  for at, row in rows {
    invariant variants.size == if control is none { at } else { at - 1 }
    invariant if control is some(group) {
      rows[..at].any(done => done.is_control() and done.group == group)
    }

    invariant every done in rows[..at] {
      done.is_control()
        or variants.any(variant => variant.idea == done.idea and variant.group == done.group)
    }

    if not subjects.add(row.group.subject) {
      fail error_on(row.line, "test \"{name}\" already has the subject \"{row.group.subject}\"")
    }

    if not row.is_control() {
      variants.push(Variant { idea: row.idea, group: row.group })
    } else if control is none {
      control = row.group
    } else {
      fail error_on(row.line, "test \"{name}\" already has a control group")
    }
  }

  first_line = rows[0].line
  if variants.is_empty() { fail error_on(first_line, "test \"{name}\" has no variant") }
  control_group = control
    else fail error_on(first_line, "test \"{name}\" has no row whose idea is \"{control_tag}\"")

  Test { name, control: control_group, variants }
}
