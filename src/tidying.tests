import ./parsing { parse }
import ./sample_files { Typing, may_rows, refusal }
import ./samples { header }

// Every character that has this Unicode property.
fn chars_with(property: Str) -> List<Char> {
  ranges = unicode.property_ranges(property) else panic("Unicode has this property")
  var chars = List<Char>()
  for range in ranges.chunks(2) {
    for code in range[0]..=range[1] {
      chars.push(Char.of(u32(code)) else panic("no surrogate has this property"))
    }
  }

  chars
}

fn typed_row(typing: Typing, subject: Str) -> Text {
  names = ["May", "Idea", subject].map(word => typing.cell(word))
  "{names.join(",")},100{typing.hidden.text},9{typing.gap.text}\n"
}

table Invisible | text: Str {
  selector      | "\u{fe0f}"
  text_selector | "\u{fe0e}"
  joiner        | "\u{200d}"
  non_joiner    | "\u{200c}"
  blocker       | "\u{34f}"
  tag           | "\u{e0067}"
  zero_width    | "\u{200b}"
  filler        | "\u{3164}"
}

// One cell at a time.

test tidy {
  "1\u{fe0f}\u{200d}\u{fe0f}\u{20e3}" => "1\u{fe0f}\u{20e3}"
  "A\u{fe0f}\u{20e3}"                 => "A\u{20e3}"
  "‼\u{fe0f}\u{fe0f}\u{200d}"         => "‼\u{fe0f}"
  "e\u{34f}\u{301}"                   => "é"
  "q\u{301}\u{200d}"                  => "q\u{301}"
  "a \u{200d}\u{301}"                 => "a \u{301}"
  "क्\u{200d}ष"                        => "क्\u{200d}ष"
  "葛\u{e0100}"                       => "葛\u{e0100}"
  "⇒\u{fe0f}"                         => "⇒\u{fe0f}"
  "=\u{338}\u{fe0f}"                  => "≠\u{fe0f}"
}

test "every invisible character is dropped from ordinary text" {
  for hidden in chars_with("Default_Ignorable_Code_Point") {
    expect tidy("N{hidden}é{hidden}{hidden} λ{hidden}ж{hidden}…{hidden} 4{hidden}") == "Né λж… 4"
  }
}

test "no ASCII character, punctuation, or Latin, Greek or Cyrillic letter keeps one" {
  emoji = Set.of(chars_with("Emoji"))
  letters = ["Latin", "Greek", "Cyrillic"]
    .flat_map(script => chars_with(script))
    .filter(char => unicode.is_letter(char))
  for char in chars_with("ASCII") + chars_with("Punctuation") + letters {
    // A digit is listed as an emoji, but takes a keycap to become one.
    is_emoji = emoji.has(char) and Int(char) > 127
    for typed in ["{char}", unicode.nfd("{char}")] {
      expect tidy("{typed}\u{200c}\u{200d}\u{34f}\u{fe0e}\u{e0067}") == tidy(typed)
      expect tidy("{typed}\u{fe0f}") == if is_emoji { "{char}\u{fe0f}" } else { tidy(typed) }
    }
  }
}

test "every emoji keeps its selector, and the invisible characters around it go" {
  for char in chars_with("Emoji") {
    emoji = if Int(char) > 127 { "{char}\u{fe0f}" } else { "{char}\u{fe0f}\u{20e3}" }
    expect tidy("Go\u{fe0f}{emoji}!\u{fe0f}") == "Go{emoji}!"
  }
}

// `--merge` looks for a name's key among the keys of ideas that have been tidied already.
test "tidying twice changes nothing more" (picks: List<u8>) {
  chars = "e1=‼👩م \u{301}\u{338}\u{20e3}\u{fe0f}\u{200d}\u{34f}\u{200b}".char_list()
  cell = picks.map(pick => "{chars[Int(pick) % chars.size]}").join("")
  expect tidy(tidy(cell)) == tidy(cell)
}

// Whole files.

test "a no-break space doesn't split an idea in two, or hide a row that was pasted twice" {
  rows = header + "May,control,News,100,3\nMay,Ask a question,Get set?,100,9\n"
  expect parse(rows + "May,Ask a\u{a0}question,Ready?,100,8")[0].variants.map(row => row.idea)
    == ["Ask a question", "Ask a question"]
  expect refusal(rows + "May,Ask a question,Get\u{a0}set?,100,9")
    == `line 4: test "May" already has the subject "Get set?"`
}

test "rows that look the same are read the same" (first: Typing, second: Typing) {
  plain = Typing { gap: :space, hidden: :nothing, is_accent_separate: false }
  start = header + "May café,control,News,100,3\n"
  expect parse(start + typed_row(first, "One") + typed_row(second, "Two"))
    == parse(start + typed_row(plain, "One") + typed_row(plain, "Two"))
  expect refusal(start + typed_row(first, "One") + typed_row(second, "One"))
    == `line 4: test "May café" already has the subject "One café"`
}

test "the hidden characters that shape an emoji or a word are kept" {
  subject = each("👩\u{200d}🌾", "❤\u{fe0f}", "🏴\u{e0067}\u{e0062}\u{e007f}", "می\u{200c}روم")
  tests = parse("{header}May,control,News,100,3\nMay,Emoji,{subject},100,9")
  expect tests[0].variants[0].group.subject == subject
}

test "a joiner after a space doesn't hide a copied control, or spoil a number" {
  copied = "June,control,News \u{200d},110,5\nJune,Question,Set?,100,9\n"
  expect refusal(header + may_rows + copied).contains("have an idea in common")
  expect parse(header + may_rows.replace(",9", ", \u{200d}9 \u{200d}")) == parse(header + may_rows)
}

test "invisible characters anywhere in ordinary text change neither a reading nor a refusal" (
  invisibles: List<(u8, Invisible)>,
) {
  start = header + "Май,control,Cafe\u{301}!,100,3\nМай,Ιδέα?,“Set…”,100,9\n"
  new_test = "June,control,News,90,4\nJune,Ιδέα?,Go,90,7\n"
  pasted_row = "Май,Ιδέα?,“Set…”,100,9\n"
  copied_control = "June,control,Café!,100,3\nJune,Ιδέα?,Go,90,7\n"
  for ending in [new_test, pasted_row, copied_control] {
    plain = start + ending
    var pieces = plain.char_list().map(char => "{char}")
    for (place, invisible) in invisibles { pieces[Int(place) % pieces.size].add(invisible.text) }

    expect refusal(pieces.join("")) == refusal(plain)
    if ending == new_test { expect parse(pieces.join("")) == parse(plain) }
  }
}
