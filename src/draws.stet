// Drawing a computer's destination.
import ../share/word_list
import ../share/words { Word }
import ./word_graph

const min_neighbors = 5

// This is so large that its remainder favors no word by enough to measure.
pub const roll_limit = 1 << 62

// A transaction can't use a port, so a mutation rolls first, and its change turns that into a word.
pub fn roll() -> Int { Random.below(roll_limit) }

pub fn destination(start: Word, rolled: Int) -> Word {
  claim is_fair(start, result)

  destinations(start, [rolled])[0]
}

// Gives a word for each roll.
pub fn destinations(start: Word, rolls: [Int]) -> List<Word> {
  claim result.size == rolls.size
  claim every word: Word {
    if result.has(word) { is_fair(start, word) }
  }

  fair = choices(start)
  rolls.map(rolled => fair[rolled.floor_mod(fair.size)])
}

pub fn choices(start: Word) -> List<Word> {
  claim every word: Word {
    if result.has(word) { is_fair(start, word) }
  }

  word_list.common_words.filter(
    word => words.warmth(start, word) == 0 and word_graph.neighbors(word).size >= min_neighbors
  )
}

pub spec fn is_fair(start: Word, word: Word) -> Bool {
  word_list.is_listed(word) and words.warmth(start, word) == 0
}
