// Drawing a computer's destination.
import ../share/word_list
import ../share/words { Word }
import ./word_graph

const min_neighbors = 5

// This is so large that its remainder favors no word by enough to measure.
pub const roll_limit = 1 << 62

// A transaction can't use a port, so a mutation rolls first, and its change turns that into a word.
pub fn roll() -> Int { Random.below(roll_limit) }

pub fn destination(start: Word, rolled: Int) -> Word {
  claim word_list.common_words.has(result) and words.warmth(start, result) == 0

  fair = choices(start)
  fair[rolled.floor_mod(fair.size)]
}

pub fn choices(start: Word) -> List<Word> {
  word_list.common_words.filter(
    word => words.warmth(start, word) == 0 and word_graph.neighbors(word).size >= min_neighbors
  )
}
