// Computers take their turns here, in the background. Each guess, move or pass is a change of its
// own, made in the computer's name, so the store's rules judge it just as they would a person's.
import error
import server/jobs
import server/saved_state { Operator, Tx }
import ./access { Seated }
import ./computer { Action }
import ./guesses
import ./referee
import ./state { State, database }

// This goes on until the server stops. What's due is saved with each game, so a restart loses none.
pub fn run(operator: Operator) {
  jobs.when_due(
    database,
    db => db.games.times(it => it.computer_acts),
    (db, tx, game_id) => {
      seated = access.computer_in_turn(db, game_id, tx.now) else fail error.conflict()
      tx.act_for(operator, seated.game.players[seated.seat].user_id)
      prove tx.user_id == seated.game.players[seated.seat].user_id
      prove seated.game.seat_of(tx.user_id) == seated.seat
      act(edit db, seated, tx.now) catch _ { panic("a computer chooses only what the rules allow") }
    },
  )
}

// `seated` is the computer whose turn it is. This is inline so that proofs follow its edits.
pub inline fn act(edit db: State, seated: Seated, now: Moment) {
  own = access.computers_secrets(db, seated)
  var game = seated.game
  match computer.choose(game, seated.seat, own) {
    :guess(rival, word) => _ = guesses.spend(edit db, seated, own.guessed, rival, word, now)
    :move(word) => referee.play_word(edit db, seated.id, game, word, now)
    :pass => {
      game.pass(seated.seat, game.current_word(), now)
      db.games.put(seated.id, game)
    }
  }
}

// No game is left waiting on a computer. Once its time has come it's never refused, and it either
// ends its turn or spends one of its three guesses. Nothing calls this proof.
pub fn a_computer_always_acts(edit db: State, game_id: Text, now: Moment) -> Bool fails nothing {
  claim result

  game = db.games.get(game_id) else return true
  :playing(turn) = game.phase else return true
  player = game.players[turn.seat]
  if player.is_person() or now < turn.began + 3s { return true }
  seated = access.computer_in_turn(db, game_id, now) else return false
  act(edit db, seated, now) catch _ { return false }
  saved = db.games.get(game_id) else return false
  has_turn = saved.phase is :playing(next) and next.seat == turn.seat
  not has_turn or saved.players[turn.seat].guesses.size == player.guesses.size + 1
}
