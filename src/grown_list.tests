// The word list may grow while a game is going on, so it can come to have a word that the host has
// already rejected there. No call leads to that within one build, so these tests set it up
// directly.
import server/backend { fake_user }
import server/private_rows { Private }
import server/saved_state { fake_tx }
import ../share/words { Word }
import ./game { Game }
import ./state { Destination, State }
import ./turns

const noon = Moment.epoch()

// It's Bo's turn, and Ann has rejected each of these words of his.
fn after_rejections(start: Word, rejected: [Word]) -> State {
  var db = State {}, game = Game("ann", start, :quick, noon)
  for seat, id in ["ann", "bo", "cy"] {
    game.join(id, noon)
    game.accept_destination(seat, "WARM", noon)
    db.destinations.put(("game", id), Private(id, Destination { word: "WARM" }))
  }

  game.begin(noon)
  for word in rejected {
    game.open_dispute(word, noon)
    game.reject(word, noon)
  }

  db.games.insert("game", game)
  db
}

// Returns what Bo is told is wrong, or "" if the word is played.
fn refusal_of_move(take db: State, from: Str, to: Str) -> Text {
  var tx = fake_tx("bo", noon)
  turns.move(fake_user("bo"), edit db, edit tx, "game", from, to) catch error { return "{error}" }
  ""
}

fn refusal_of_pass(take db: State) -> Text {
  var tx = fake_tx("bo", noon)
  turns.pass(fake_user("bo"), edit db, edit tx, "game", "ENVZ") catch error { return "{error}" }
  ""
}

test "a rejected word stays rejected once it's in the list" {
  db = after_rejections("COLD", ["BOLD"])
  expect refusal_of_move(copy db, "COLD", "BOLD").contains("The host has already rejected BOLD.")
  expect refusal_of_move(db, "COLD", "GOLD") == ""
}

test "a player can pass if the only listed word was rejected" {
  expect refusal_of_pass(after_rejections("ENVZ", [])).contains("There's still a word to play")
  expect refusal_of_pass(after_rejections("ENVZ", ["ENVY"])) == ""
}
