// The word list may grow while a game is going on, so it can come to have a word that the host has
// already rejected there. No call leads to that within one build, so these tests set it up
// directly.
import server/backend { fake_user }
import server/saved_state { fake_tx }
import ./sample_games { after_rejections, noon, saved }
import ./state { State }
import ./turns

// Returns what Bo is told is wrong, or "" if the word is played.
fn refusal_of_move(take db: State, from: Str, to: Str) -> Text {
  var tx = fake_tx("bo", noon)
  turns.move(fake_user("bo"), edit db, edit tx, "game", from, to) catch error { return "{error}" }
  ""
}

fn refusal_of_pass(take db: State) -> Text {
  var tx = fake_tx("bo", noon)
  turns.pass(fake_user("bo"), edit db, edit tx, "game", "ENVZ") catch error { return "{error}" }
  ""
}

test "a rejected word stays rejected once it's in the list" {
  db = saved(after_rejections(["BOLD"]))
  expect refusal_of_move(copy db, "COLD", "BOLD").contains("The host has already rejected BOLD.")
  expect refusal_of_move(db, "COLD", "GOLD") == ""
}

test "a player can pass if the only listed word was rejected" {
  expect refusal_of_pass(saved(after_rejections([], start: "ENVZ")))
    .contains("There's still a word to play")
  expect refusal_of_pass(saved(after_rejections(["ENVY"], start: "ENVZ"))) == ""
}
