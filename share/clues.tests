// With so few letters, matches and repeats are common.
type Letter = a | b | c | d
type Position = Int where 0 <= it < 4

fn spell(letters: [Letter]) -> Word {
  words.parse(letters.map(letter => "{letter.name}").join("")) else panic("that's four letters")
}

// A ladder from ZZZZ, with the announcements for one destination.
fn climb(changes: [(Position, Letter)], destination: Word) -> List<Rung> {
  var rungs = List<Rung>()
  for (at, letter) in changes {
    from = ladder.current_word("ZZZZ", rungs)
    word = words.with_letter(from, at, letter.name) else panic("that's a letter")
    if word != from {
      rungs.push(Rung { word, seat: 0, shifts: [ladder.shift(from, word, destination)] })
    }
  }

  rungs
}

test "the clues allow just the words that would have led to the same announcements" (
  changes: List<(Position, Letter)>,
  secret: [Letter; 4],
  suspect: [Letter; 4],
) {
  (destination, other) = (spell(secret), spell(suspect))
  rungs = climb(changes, destination)
  clues = about("ZZZZ", rungs, 0)
  expect allow(clues, destination)
  expect allow(clues, other) == (climb(changes, other) == rungs)
  expect warmth(rungs, 0) == words.warmth(ladder.current_word("ZZZZ", rungs), destination)
}

test "a letter stays known after it has been changed again" {
  clues = about("ZZZZ", climb([(0, :a), (0, :b), (2, :d), (2, :a)], "ABCD"), 0)
  expect pattern(clues) == "A???"
  expect clues[2] == :ruled_out(['A', 'D', 'Z'])
}
