// Settling a word that isn't in the list. `word` is the one that the user was looking at.
import server/backend { Tx, User }
import ./access
import ./game { Opinion }
import ./referee
import ./state { State }

export mutation give_opinion(
  user: User,
  edit db: State,
  edit tx: Tx,
  game_id: Text,
  word: Text,
  is_in_favor: Bool,
) {
  seated = access.as_player(db, user, game_id)
  var game = seated.game
  game.give_opinion(word, Opinion { seat: seated.seat, is_in_favor }, tx.now)
  db.games.put(game_id, game)
}

export mutation take_back(user: User, edit db: State, edit tx: Tx, game_id: Text, word: Text) {
  seated = access.as_player(db, user, game_id)
  var game = seated.game
  game.take_back(seated.seat, word, tx.now)
  db.games.put(game_id, game)
}

export mutation allow(user: User, edit db: State, edit tx: Tx, game_id: Text, word: Text) {
  var game = access.as_host(db, user, game_id).game
  allowed = game.allow(word, tx.now)
  referee.play_word(edit db, game_id, game, allowed, tx.now)
}

export mutation reject(user: User, edit db: State, edit tx: Tx, game_id: Text, word: Text) {
  var game = access.as_host(db, user, game_id).game
  game.reject(word, tx.now)
  db.games.put(game_id, game)
}

export mutation let_lapse(user: User, edit db: State, edit tx: Tx, game_id: Text, word: Text) {
  var game = access.as_player(db, user, game_id).game
  game.let_lapse(word, tx.now)
  db.games.put(game_id, game)
}
