// Reads the team's CSV file into tests, each with one control group and its variants.
import csv
import unicode
import ./counts { Counts, max_recipients }

// The people who were sent one subject line.
pub data Group { subject: Text, counts: Counts }

// Each idea has one spelling throughout a file, so ideas can be compared with ==.
pub data Variant { idea: Text, group: Group }

pub data Test { name: Text, control: Group, variants: List<Variant> }

pub data InputError { message: Text }

fn error_on(line: Int, problem: Str) -> InputError {
  InputError { message: "line {line}: {problem}" }
}

const columns: List<Text> = ["test", "idea", "subject", "recipients", "clicks"]

// What a control group has in place of an idea.
const control_tag = "control"

data Row { line: Int, test_name: Text, idea: Text, group: Group }

// Returns the tests in the order that the file first names them.
pub fn parse(text: Str) -> List<Test> {
  rows = read_rows(text) catch csv.ParseError(e) { fail error_on(e.line, "{e.kind.message()}") }
  if rows.is_empty() {
    fail InputError { message: "there are no tests under the header" }
  }

  var rows_by_test = Map<Text, List<Row>>()
  for row in take rows { rows_by_test.get_or_insert(row.test_name, []).push(row) }

  rows_by_test.map((name, test_rows) => assemble_test(name, test_rows))
}

fn read_rows(text: Str) -> List<Row> {
  var reader = csv.named_reader(text, csv.guess_separator(text))
  reader.rename_columns(name => unicode.name_key(tidy(name)))
  if columns.first_where(column => not reader.names.has(column)) is some(missing) {
    fail InputError {
      message: "there's no {missing} column; the first line must name {columns.join(", ")}",
    }
  }

  var rows = List<Row>(), test_names = Spellings {}, ideas = Spellings {}, total_recipients = 0
  while reader.next() {
    if reader.row.all(cell => tidy(cell).is_empty()) { continue }
    test_name = test_names.first_used(read_text(reader, "test"))
    idea = ideas.first_used(read_text(reader, "idea"))
    subject = read_text(reader, "subject")
    counts = read_counts(reader, max_recipients - total_recipients)
    total_recipients += counts.recipients
    rows.push(Row { line: reader.line, test_name, idea, group: Group { subject, counts } })
  }

  rows
}

// Names that differ only in case are the same name.
type Spellings { by_key: Map<Text, Text> = Map() }

fn Spellings.first_used(edit self, name: Str) -> Text {
  @by_key.get_or_insert(unicode.name_key(name), name)
}

// Cells that look the same on the chart should be the same. So runs of spaces become one, accents
// take one form, and invisible characters go, unless they're part of a letter or an emoji.
fn tidy(cell: Str) -> Text {
  visible = unicode.graphemes(cell).filter(grapheme => {
    not grapheme.chars.all(char => unicode.is_default_ignorable(char))
  })

  unicode.words(unicode.nfc(visible.join(""))).join(" ")
}

fn read_text(reader: csv.Reader, column: Str) -> Text {
  cell = reader.get(column) else panic("the header was checked for every column")
  text = tidy(cell)
  if text.is_empty() {
    hint = if column == "idea" { "; a control group's is \"{control_tag}\"" } else { "" }
    fail error_on(reader.line, "the {column} cell is blank{hint}")
  }

  text
}

fn read_number(reader: csv.Reader, column: Str) -> Int {
  cell = read_text(reader, column)
  number = cell.to_int()
    else fail error_on(reader.line, "{column} must be a whole number such as 1200, not \"{cell}\"")

  if number < 0 { fail error_on(reader.line, "{column} can't be negative") }
  number
}

// The limit is on the whole file's recipients, so that any total of its groups is a valid count.
fn read_counts(reader: csv.Reader, recipients_left: Int) -> Counts {
  recipients = read_number(reader, "recipients")
  clicks = read_number(reader, "clicks")
  if recipients == 0 {
    fail error_on(reader.line, "a group needs at least one recipient")
  }

  if recipients > recipients_left {
    fail error_on(reader.line, "the file has more than {max_recipients.with_commas()} recipients")
  }

  if clicks > recipients {
    fail error_on(reader.line, "there are more clicks than recipients; count each person once")
  }

  Counts { clicks, recipients }
}

fn Row.is_control(self) -> Bool { unicode.name_key(@idea) == control_tag }

fn assemble_test(name: Str, rows: [Row]) -> Test {
  // One row is the control, and each of the others is a variant.
  claim if succeeds {
    result.variants.size == rows.size - 1
      and rows.any(row => row.is_control() and row.group == result.control)
      and every row in rows {
        row.is_control()
          or result.variants.any(variant => variant.idea == row.idea and variant.group == row.group)
      }
  }

  var control: Group? = none, variants = List<Variant>(), subjects = Set<Text>()
  for at, row in rows {
    invariant variants.size == if control is none { at } else { at - 1 }
    invariant if control is some(group) {
      rows[..at].any(done => done.is_control() and done.group == group)
    }

    invariant every done in rows[..at] {
      done.is_control()
        or variants.any(variant => variant.idea == done.idea and variant.group == done.group)
    }

    if not subjects.add(row.group.subject) {
      fail error_on(row.line, "test \"{name}\" already has the subject \"{row.group.subject}\"")
    }

    if not row.is_control() {
      variants.push(Variant { idea: row.idea, group: row.group })
    } else if control is none {
      control = row.group
    } else {
      fail error_on(row.line, "test \"{name}\" already has a control group")
    }
  }

  first_line = rows[0].line
  if variants.is_empty() { fail error_on(first_line, "test \"{name}\" has no variant") }
  control_group = control
    else fail error_on(first_line, "test \"{name}\" has no row whose idea is \"{control_tag}\"")

  Test { name, control: control_group, variants }
}
