// Reads the cells of the team's CSV file into rows.
import csv
import unicode
import ./counts { Counts, max_recipients }
import ./experiments { Group, InputError, control_tag, error_on }
import ./tidying { key_of, tidy }

const columns: List<Text> = ["test", "idea", "subject", "recipients", "clicks"]

// In order of preference.
const separators: List<csv.Separator> = [',', ';', '\t', '|']

// All that an empty row can hold, whichever separator the file has.
const padding = ascii_set(",;\t| ")

pub data Row { line: Int, test_name: Text, idea: Text, group: Group }

pub fn Row.is_control(self) -> Bool { unicode.name_key(@idea) == control_tag }

// Returns the rows under the header in the file's order, or fails at the first that can't be right.
pub fn read_rows(text: Str) -> List<Row> {
  rows = read_filled_rows(text) catch csv.ParseError(e) {
    fail error_on(e.line, "{e.kind.message()}")
  }

  if rows.is_empty() {
    fail InputError { message: "there are no tests under the header" }
  }

  rows
}

fn read_filled_rows(text: Str) -> List<Row> {
  var sheet = Sheet.open(text)
  var rows = List<Row>(), test_names = Spellings {}, ideas = Spellings {}, total_recipients = 0
  while sheet.next() {
    test_name = test_names.first_used(read_text(sheet, "test"))
    idea = ideas.first_used(read_text(sheet, "idea"))
    subject = read_text(sheet, "subject")
    counts = read_counts(sheet, max_recipients - total_recipients)
    total_recipients += counts.recipients
    rows.push(Row { line: sheet.line(), test_name, idea, group: Group { subject, counts } })
  }

  rows
}

// Names that differ only in case are the same name.
type Spellings { by_key: Map<Text, Text> = Map() }

fn Spellings.first_used(edit self, name: Str) -> Text {
  @by_key.get_or_insert(unicode.name_key(name), name)
}

fn read_text(sheet: Sheet, column: Str) -> Text {
  text = sheet.cell(column)
  if text.is_empty() {
    hint = if column == "idea" { "; a control group's is \"{control_tag}\"" } else { "" }
    fail error_on(sheet.line(), "the {column} cell is blank{hint}")
  }

  text
}

fn read_number(sheet: Sheet, column: Str) -> Int {
  cell = read_text(sheet, column)
  number = cell.to_int()
    else fail error_on(sheet.line(), "{column} must be a whole number such as 1200, not \"{cell}\"")

  if number < 0 { fail error_on(sheet.line(), "{column} can't be negative") }
  number
}

// The limit is on the whole file's recipients, so that any total of its groups is a valid count.
fn read_counts(sheet: Sheet, recipients_left: Int) -> Counts {
  recipients = read_number(sheet, "recipients")
  clicks = read_number(sheet, "clicks")
  if recipients == 0 {
    fail error_on(sheet.line(), "a group needs at least one recipient")
  }

  if recipients > recipients_left {
    fail error_on(sheet.line(), "the file has more than {max_recipients.with_commas()} recipients")
  }

  if clicks > recipients {
    fail error_on(sheet.line(), "there are more clicks than recipients; count each person once")
  }

  Counts { clicks, recipients }
}

// The file's rows that aren't empty. csv's named reader won't do, since it refuses empty rows of
// the wrong width, and repeated names among the columns that are ignored.
type Sheet { reader: csv.Reader, headings: List<Text> }

fn Sheet.open(text: Str) -> Sheet {
  // If no separator gives the five columns, the guess only decides how the file is refused.
  separator = separators.first_where(candidate => names_every_column(text, candidate))
    else guess_separator(text)
  var reader = csv.reader(text, separator)
  headings = read_headings(edit reader)
  for column in columns {
    match headings.count(heading => heading == column) {
      0 => fail InputError {
        message: "there's no {column} column; the first line must name {columns.join(", ")}",
      }
      1 => {}
      else => fail error_on(reader.line, "two columns have the same name")
    }
  }

  Sheet { reader, headings }
}

fn read_headings(edit reader: csv.Reader) -> List<Text> {
  if next_filled_row(edit reader) { reader.row.map(heading => key_of(heading)) } else { [] }
}

fn names_every_column(text: Str, separator: csv.Separator) -> Bool {
  var reader = csv.reader(text, separator)

  // A quoted heading is a mistake to a reader with the wrong separator.
  headings = read_headings(edit reader) catch csv.ParseError(_) { return false }
  columns.all(column => headings.has(column))
}

// Empty rows are left out, since they would mislead the guess.
fn guess_separator(text: Str) -> csv.Separator {
  filled = text.lines().filter(line => not tidy(line).trim_chars(padding).is_empty())
  csv.guess_separator(filled.join("\n"))
}

fn next_filled_row(edit reader: csv.Reader) -> Bool {
  while reader.next() {
    if reader.row.any(cell => not tidy(cell).is_empty()) { return true }
  }

  false
}

fn Sheet.next(edit self) -> Bool {
  if not next_filled_row(edit @reader) { return false }

  // Two stray quotes make one cell of all the rows between them. That can change the row's width
  // too, so it's looked for first.
  for at, cell in @reader.row {
    if @headings.get(at) is some(column) and columns.has(column) and has_inner_break(cell) {
      fail error_on(@line(), "the {column} cell has a line break inside it; look for a stray quote")
    }
  }

  if @reader.row.size != @headings.size {
    fail error_on(@line(), "a row has a different number of cells than the header")
  }

  true
}

fn has_inner_break(cell: Str) -> Bool {
  inner = unicode.trim_where(cell, char => char.is_space() or unicode.is_default_ignorable(char))
  inner.has('\n') or inner.has('\r')
}

fn Sheet.line(self) -> Int { @reader.line }

fn Sheet.cell(self, column: Str) -> Text {
  at = @headings.find(column) else panic("the header was checked for every column")
  tidy(@reader.row[at])
}
