// Helps the other test files to write CSV files, and to see how they're read.
import ./parsing { parse }

// One test, to go under the header.
pub const may_rows = "May,control,News,110,5\nMay,Question,Ready?,100,9\n"

// The message that a file is refused with, or else "accepted".
pub fn refusal(text: Str) -> Text {
  _ = parse(text) catch e { return e.message }
  "accepted"
}

pub fn cells_of(text: Str) -> List<List<Text>> {
  text.lines().map(line => line.split(',').map(cell => "{cell}"))
}

pub fn quoted(cell: Str) -> Text { "\"{cell.replace("\"", "\"\"")}\"" }

// Ways to type the same words that nobody could tell apart on the chart.
pub table Gap | text: Str {
  space       | " "
  tab         | "\t"
  no_break    | "\u{a0}"
  narrow      | "\u{202f}"
  wide        | "\u{3000}"
  several     | " \u{200b}\u{2009} "
  joiners     | " \u{200d}\u{a0}\u{200c}"
  selector    | " \u{fe0f}"
}

pub table Hidden | text: Str {
  nothing        | ""
  zero_width     | "\u{200b}"
  soft_hyphen    | "\u{ad}"
  direction      | "\u{200e}"
  byte_order     | "\u{feff}"
}

pub data Typing { gap: Gap, hidden: Hidden, is_accent_separate: Bool }

pub fn Typing.cell(self, first_word: Str) -> Text {
  accented = if @is_accent_separate { "e\u{301}" } else { "é" }
  "{first_word}{@hidden.text}{@gap.text}caf{@hidden.text}{accented}{@gap.text}{@hidden.text}"
}
