// A name as a reader sees it. Names are saved as they were typed.
import unicode

// This has single spaces, and no invisible character that could affect the words around it. One
// that's part of a visible letter or emoji stays, as a joiner does.
pub fn name(typed: Str) -> Text {
  words = unicode.split_where(typed, is_gap).map(word => visible_graphemes(word))
  words.filter(word => not word.is_empty()).join(" ")
}

// Two names have the same key if they differ only in case, spacing or invisible characters.
pub fn key(typed: Str) -> Text {
  var letters = ""
  for letter in name(typed).chars {
    if not is_invisible(letter) { letters.push_char(letter) }
  }

  unicode.name_key(letters)
}

pub fn is_visible(typed: Str) -> Bool { not name(typed).is_empty() }

fn visible_graphemes(word: Str) -> Text {
  var visible = ""
  for grapheme in unicode.graphemes(word) {
    if not grapheme.chars.list().all(is_invisible) { visible.add(grapheme) }
  }

  visible
}

// Braille's blank isn't a space to Unicode, but it looks like one.
fn is_gap(letter: Char) -> Bool { letter.is_space() or letter == '\u{2800}' }

fn is_invisible(letter: Char) -> Bool {
  unicode.is_default_ignorable(letter) or unicode.category(letter) is :control | :format
}
