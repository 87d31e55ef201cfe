// What the announcements have given away. Any player could work this out with a pencil.
import ./ladder { Rung }
import ./words { Word, word_size }

// What's known of one letter of a destination.
pub type Clue = known(letter: u8) | ruled_out(letters: List<u8>)

// Gives a clue for each position of one player's destination.
pub fn about(start: Word, rungs: [Rung], seat: Size) -> List<Clue> {
  List.filled_by(word_size, at => clue_at(start, rungs, seat, at))
}

// Nobody starts with a match. So a letter is theirs if they got warmer when it arrived, and
// otherwise it isn't.
fn clue_at(start: Word, rungs: [Rung], seat: Size, at: Size) -> Clue {
  var tried: List<u8> = [start[at]]
  for rung in rungs {
    letter = rung.word[at]
    if tried.has(letter) { continue }
    if rung.shifts[seat] is :warmer { return :known(letter) }
    tried.push(letter)
  }

  :ruled_out(tried.sorted())
}

// How many of a player's letters match the last of these words.
pub fn warmth(rungs: [Rung], seat: Size) -> Int {
  rungs.count(rung => rung.shifts[seat] is :warmer)
    - rungs.count(rung => rung.shifts[seat] is :colder)
}

// The letters that are known, with a question mark for each of the rest.
pub fn pattern(clues: [Clue]) -> Text {
  clues.map(clue => if clue is :known(letter) { "{Char(letter)}" } else { "?" }).join("")
}

// Whether a word could still be the destination.
pub fn allow(clues: [Clue], word: Word) -> Bool {
  for at, clue in clues {
    fits = match clue {
      :known(letter) => word[at] == letter
      :ruled_out(letters) => not letters.has(word[at])
    }

    if not fits { return false }
  }

  true
}
