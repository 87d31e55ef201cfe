// Guessing at a rival's destination, which doesn't take a turn.
import calls
import server/backend { Tx, User }
import server/private_rows { Private }
import ../share/words { Word }
import ./access { Seated }
import ./game { Guess, Seat }
import ./referee
import ./state { GuessedWords, State }
import ./typed_words { read_word }

// Returns whether the guess was right.
export mutation make(
  user: User,
  edit db: State,
  edit tx: Tx,
  game_id: Text,
  rival: Seat,
  guess: Text,
) -> Bool {
  claim if succeeds {
    (old db).games.row(game_id) is some(game)
      and words.parse(guess) is some(word)
      and rival < game.players.size
      and result
        == (referee.saved_destination(old db, game_id, game.players[rival].user_id) == word)
  }

  seated = access.as_player(db, user, game_id)
  seated.game.check_guess(seated.seat, rival)
  word = read_word(guess, "guess")
  spend(edit db, seated, access.guessed_words(db, user, game_id, user.id), rival, word, tx.now)
}

// Makes a person's guess or a computer's. `tried` is the words that they've already guessed.
pub fn spend(
  edit db: State,
  guesser: Seated,
  take tried: List<Word>,
  rival: Seat,
  word: Word,
  now: Moment,
) -> Bool {
  player = guesser.game.players[guesser.seat]
  check_untried(player.guesses, tried, rival, word)
  tried.push(word)
  db.guessed_words.put((guesser.id, player.user_id), Private(player.user_id, GuessedWords {
    words: tried,
  }))

  referee.judge_guess(edit db, guesser, rival, word, now)
}

// `tried` has the word of each guess.
fn check_untried(guesses: [Guess], tried: [Word], rival: Seat, word: Word) {
  claim succeeds
    == every index, earlier in guesses { earlier.rival != rival or tried.get(index) != word }

  for index, earlier in guesses {
    if earlier.rival == rival and tried[index] == word {
      fail calls.invalid("You've already tried {word} on them.", field: "guess")
    }
  }
}
