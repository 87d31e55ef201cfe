// What a player can do with a turn.
import calls
import server/backend { Tx, User }
import ../share/word_list
import ./access
import ./lobby { read_word }
import ./referee
import ./state { State }

// `from` is the word that the player was looking at. No word comes twice, so it shows whether their
// screen was out of date.
export mutation move(user: User, edit db: State, edit tx: Tx, game_id: Text, from: Text, to: Text) {
  seated = access.as_player(db, user, game_id)
  game = seated.game
  game.check_turn(seated.seat)
  if from != game.current_word() {
    fail calls.invalid("The ladder has moved on to {game.current_word()}. Take another look.")
  }

  word = read_word(to, "to")
  game.check_next_word(word)
  if not word_list.is_listed(word) { fail calls.invalid("{word} isn't in our list.") }
  referee.play_word(edit db, game_id, game, word, tx.now)
}
