// Reading a word that a call was sent, such as a starting word, a pick, a move or a guess.
import calls
import ../share/words { Word }

// Calls take a word as text, since its case and spaces have to be tidied before it's a Word. A
// refusal is shown at the form's field of this name.
pub fn read_word(typed: Str, field: Str) -> Word {
  // Without this, the proofs of the store's rules for a move get lost in how text is parsed.
  claim if succeeds { words.parse(typed) == result } else { words.parse(typed) is none }

  words.parse(typed)
    else fail calls.invalid("Enter a word of four letters, from A to Z.", field: field)
}
