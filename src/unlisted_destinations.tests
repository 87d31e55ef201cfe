// An earlier release let a destination be any four letters, and its games have to play on. No call
// saves such a word now, so these tests set the rows up directly.
import server/backend { Tx, User, fake_user }
import server/saved_state { fake_tx }
import ../share/words { Word }
import ./disputes
import ./game_view { GameView }
import ./guesses
import ./lobby
import ./sample_games { noon, ready_lobby, saved, set_destination }
import ./state { State }
import ./turns

// Makes a call, which has to keep the store's rules.
fn call_as<E>(user_id: Str, edit db: State, call: fn(User, edit State, edit Tx) fails E) {
  before = copy db
  var tx = fake_tx(user_id, noon)
  call(fake_user(user_id), edit db, edit tx)
  saved_state.run_rules(before, db, edit tx)
  expect tx.broken_rule is none
}

// Ann's destination is WARM and Cy's is MINT.
fn started(bos_word: Word, moves: [Str]) -> State {
  var db = saved(ready_lobby())
  set_destination(edit db, "game", "bo", bos_word)
  set_destination(edit db, "game", "cy", "MINT")
  call_as("ann", edit db, (user, rows, tx) => lobby.start(user, edit rows, edit tx, "game"))
  for index, word in moves {
    from: Str = if index == 0 { "COLD" } else { moves[index - 1] }
    call_as(["bo", "cy", "ann"][index % 3], edit db, (user, rows, tx) => {
      turns.move(user, edit rows, edit tx, "game", from, word)
    })
  }

  db
}

fn seen_by_bo(db: State) -> GameView {
  game_view.get(fake_user("bo"), db, "game") else panic("Bo is in that game")
}

test "a nonsense destination that's already saved gives clues, and can be named" {
  var db = started("QXZJ", ["BOLD"])
  expect seen_by_bo(db).players[1].destination == some("QXZJ")
  expect seen_by_bo(db).rungs[0].shifts[1] == :same
  call_as("cy", edit db, (user, rows, tx) => {
    expect guesses.make(user, edit rows, edit tx, "game", 1, "QXZJ")
  })
}

test "an unlisted destination wins if the host allows it" {
  var db = started("WARK", ["CORD", "CARD", "WARD", "WARK"])
  expect seen_by_bo(db).phase is :playing(_)
  call_as(
    "ann",
    edit db,
    (user, rows, tx) => disputes.allow(user, edit rows, edit tx, "game", "WARK"),
  )
  expect seen_by_bo(db).phase == :over(:reached([1]))
}
