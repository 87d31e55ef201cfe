// The words that have been played, and what was announced after each.
import ./words { Word }

// What a move did to one player's warmth.
pub type Shift = warmer | colder | same

// `seat` is who played the word, and `shifts` has one for each seat.
pub data Rung { word: Word, seat: Size, shifts: List<Shift> }

pub fn shift(from: Word, to: Word, destination: Word) -> Shift {
  // After a move, you're warmer just if the new letter is yours, and colder just if the old one
  // was.
  claim if words.is_one_change(from, to) {
    (result is :warmer) == gains_a_match(from, to, destination)
      and (result is :colder) == gains_a_match(to, from, destination)
  }

  (before, after) = (words.warmth(from, destination), words.warmth(to, destination))
  if after > before { :warmer } else if after < before { :colder } else { :same }
}

spec fn gains_a_match(from: Word, to: Word, destination: Word) -> Bool {
  any at in 0..4 { from[at] != destination[at] and to[at] == destination[at] }
}

// The word after the first `count` moves.
pub fn word_after(start: Word, rungs: [Rung], count: Size) -> Word {
  if count == 0 { start } else { rungs[count - 1].word }
}

pub fn current_word(start: Word, rungs: [Rung]) -> Word { word_after(start, rungs, rungs.size) }

pub fn used_words(start: Word, rungs: [Rung]) -> List<Word> {
  claim every word: Word {
    result.has(word) == (word == start or rungs.any(it => it.word == word))
  }

  var used: List<Word> = [start]
  for rung in rungs { used.push(rung.word) }
  used
}
