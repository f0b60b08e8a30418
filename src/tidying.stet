// Cleans up text that people typed or pasted, so that what looks the same is the same.
import unicode

// Two names are the same if their keys are, however they were typed.
pub fn key_of(name: Str) -> Text { unicode.name_key(tidy(name)) }

// Runs of spaces become one, accents take one form, and invisible characters go, unless an emoji or
// a script may need them.
pub fn tidy(cell: Str) -> Text {
  // The spaces go first, or a joiner would count as part of the space before it.
  words = unicode.words(cell).map(word => tidy_word(word))
  unicode.nfc(words.filter(word => not word.is_empty()).join(" "))
}

fn tidy_word(word: Str) -> Text {
  if not word.chars.any(char => unicode.is_default_ignorable(char)) { return word }

  // It's composed in between, so that what's dropped doesn't depend on how a character was typed.
  without_clinging_invisibles(unicode.nfc(without_lone_invisibles(word)))
}

// Drops those that aren't part of any visible character, such as a zero-width space.
fn without_lone_invisibles(word: Str) -> Text {
  visible = unicode.graphemes(word).filter(grapheme => {
    not grapheme.chars.all(char => unicode.is_default_ignorable(char))
  })

  visible.join("")
}

const emoji_selector: Char = '\u{fe0f}'
const keycap: Char = '\u{20e3}'

// Joiners and selectors cling to the character before them. This drops those that do nothing there.
fn without_clinging_invisibles(word: Str) -> Text {
  chars = word.char_list()
  runs = chars.chunks_by(char => unicode.is_default_ignorable(char))
  var kept = "", follows_ordinary = true  // A word follows a space or a separator.
  for at, run in runs {
    if not unicode.is_default_ignorable(run[0]) {
      for char in run {
        kept.push_char(char)

        // An accent is part of the letter that it's on.
        if unicode.category(char) is not :nonspacing_mark { follows_ordinary = is_ordinary(char) }
      }
    } else if not follows_ordinary {
      for char in run { kept.push_char(char) }
    } else if run.has(emoji_selector)
        and selects_emoji(runs.get(at - 1)?.last(), runs.get(at + 1)?.first()) {
      kept.push_char(emoji_selector)
    }
  }

  kept
}

// Nothing invisible belongs after one of these, unless it makes an emoji.
fn is_ordinary(char: Char) -> Bool {
  Int(char) < 128
    or unicode.category(char).label.starts_with("P")
    or (unicode.is_letter(char) and unicode.script(char) is :latin | :greek | :cyrillic)
}

// These are all the emoji that begin with an ordinary character.
fn selects_emoji(before: Char?, after: Char?) -> Bool {
  match before {
    some('‼' | '⁉' | '〰' | '〽') => true
    some('0'..='9' | '#' | '*') => after == keycap
    else => false
  }
}
