// Setting a game up.
import calls
import server/backend { Tx, User }
import ../share/setup { Pace }
import ../share/words { Word }
import ./game { Game }
import ./state { State }

// Reads the word that was typed in a form's field.
pub fn read_word(typed: Str, field: Str) -> Word {
  words.parse(typed)
    else fail calls.invalid("Enter a word of four letters, from A to Z.", field: field)
}

// Returns the new game's id.
export mutation create(user: User, edit db: State, edit tx: Tx, start: Text, pace: Pace) -> Text {
  game_id = tx.new_id()
  db.games.insert(game_id, Game(user.id, read_word(start, "start"), pace, tx.now))
  game_id
}
