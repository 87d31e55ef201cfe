// Common words, which can be played without a ruling from the host.
import ./words { Word }

const listing: Str = embed "word_list.txt"

// A list that's out of alphabetical order fails the build.
pub type SortedWords = List<Word> where every i in 1..it.size { it[i - 1] < it[i] }

pub const common_words: SortedWords = SortedWords(read_words(listing))

fn read_words(text: Str) -> List<Word> {
  text.words().list().map(word => Word.of(word) else panic("{word} can't be in the word list"))
}

pub fn is_listed(word: Word) -> Bool {
  claim result == common_words.has(word)

  is_among(common_words, word)
}

fn is_among(list: SortedWords, word: Word) -> Bool {
  claim result == list.has(word)

  list.get(list.partition_point(listed => listed < word)) == word
}

// The listed words that could follow `word`, apart from those that are `used`.
pub fn next_words(word: Word, used: [Word]) -> List<Word> {
  claim every next: Word {
    result.has(next)
      == (common_words.has(next) and words.is_one_change(word, next) and not used.has(next))
  }

  common_words.filter(next => words.is_one_change(word, next) and not used.has(next))
}
