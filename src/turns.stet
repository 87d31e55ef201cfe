// Moving, and keeping a game going when someone can't or won't.
import calls
import server/backend { Now, Tx, User }
import ../share/word_list
import ./access
import ./game { Seat }
import ./referee
import ./state { State }
import ./typed_words { read_word }

// In a move or a pass, `from` is the word that the player was looking at.
export mutation move(user: User, edit db: State, edit tx: Tx, game_id: Text, from: Text, to: Text) {
  claim if succeeds { is_at(old db, game_id, from) }

  seated = access.as_player(db, user, game_id)
  var game = seated.game
  game.check_free_to_move(seated.seat, from)
  word = read_word(to, "to")
  if word_list.is_listed(word) {
    referee.play_word(edit db, game_id, game, word, tx.now)
  } else {
    game.open_dispute(word, tx.now)
    db.games.put(game_id, game)
  }
}

export mutation pass(user: User, edit db: State, edit tx: Tx, game_id: Text, from: Text) {
  claim if succeeds { is_at(old db, game_id, from) }

  seated = access.as_player(db, user, game_id)
  var game = seated.game
  game.pass(seated.seat, from, tx.now)
  db.games.put(game_id, game)
}

spec fn is_at(db: State, game_id: Str, word: Str) -> Bool {
  db.games.row(game_id) is some(game) and (game.rungs.last()?.word else game.start) == word
}

// The page counts a turn down from this, since it's the clock that a skip goes by.
export query server_time(_user: User, now: Now) -> Moment { now }

export mutation skip(user: User, edit db: State, edit tx: Tx, game_id: Text, slow: Seat) {
  seated = access.as_player(db, user, game_id)
  var game = seated.game
  game.skip(seated.seat, slow, tx.now)
  db.games.put(game_id, game)
}

export mutation bow_out(user: User, edit db: State, edit tx: Tx, game_id: Text) {
  seated = access.as_player(db, user, game_id)
  var game = seated.game
  game.bow_out(seated.seat, tx.now)
  db.games.put(game_id, game)
}

export mutation call_off(user: User, edit db: State, edit tx: Tx, game_id: Text) {
  var game = access.as_host(db, user, game_id).game
  game.call_off(tx.now)
  db.games.put(game_id, game)
}
