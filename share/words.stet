// Four-letter words, and how near one is to another.
import unicode

pub const word_size = 4

// Words are kept in capitals, so that each has just one spelling.
pub type Word = Text where is_word(it)

pub fn is_word(text: Str) -> Bool {
  text.size == word_size and text.bytes.all(letter => letter is 'A'..='Z')
}

// Case and surrounding spaces don't matter. A pasted word may come with any kind of space.
pub fn tidy(typed: Str) -> Text { unicode.trim(typed).upper_ascii() }

// Reads a word as someone might type it.
pub fn parse(typed: Str) -> Word? { Word.of(tidy(typed)) }

// How many letters match in the same position.
pub fn warmth(word: Word, destination: Word) -> Int {
  claim result == range_list(0, word_size).count(at => word[at] == destination[at])

  var matches = 0
  for at in 0..word_size {
    if word[at] == destination[at] { matches += 1 }
  }

  matches
}

pub fn is_one_change(from: Word, to: Word) -> Bool { warmth(from, to) == word_size - 1 }

// The positions at which two words have the same letter. Either may be only partly typed.
pub fn shared_positions(a: Str, b: Str) -> List<Int> {
  (ours, theirs) = (a.chars.list(), b.chars.list())
  var positions = List<Int>()
  for at in 0..min(ours.size, theirs.size) {
    if ours[at] == theirs[at] { positions.push(at) }
  }

  positions
}

// The position of the letter that a move changed.
pub fn changed_position(from: Word, to: Word) -> Size {
  for at in 0..word_size {
    if from[at] != to[at] { return at }
  }

  panic("a move changes a letter")
}

// Gives none unless `letter` is one letter.
pub fn with_letter(word: Word, at: Size, letter: Str) -> Word? {
  require at < word_size

  parse("{word[..at]}{letter}{word[at + 1..]}")
}
