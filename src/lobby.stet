// Setting a game up, from its invitation to its start.
import calls
import server/backend { After, Tx, User }
import server/private_rows { Private }
import ../share/setup { Pace, max_players }
import ../share/words { Word }
import ./access
import ./draws
import ./game { Game }
import ./referee
import ./seat_names
import ./state { Destination, State }

// Reads the word that was typed in a form's field.
pub fn read_word(typed: Str, field: Str) -> Word {
  words.parse(typed)
    else fail calls.invalid("Enter a word of four letters, from A to Z.", field: field)
}

// Returns the new game's id.
export mutation create(user: User, edit db: State, edit tx: Tx, start: Text, pace: Pace) -> Text {
  game_id = tx.new_id()
  db.games.insert(game_id, Game(user.id, read_word(start, "start"), pace, tx.now))
  game_id
}

// Opens a lobby for the players of a finished game, and returns its id.
export mutation rematch(_: User, game_id: Text, start: Text, pace: Pace) -> After<Rematch, Text> {
  After(Rematch { game_id, start, pace, rolls: List.filled_by(max_players, _ => draws.roll()) })
}

// `rolls` has one for each seat, in case a computer has it.
pub data Rematch { game_id: Text, start: Text, pace: Pace, rolls: List<Int> }

pub Rematch is backend.Change {
  fn save(self, user: User, edit db: State, edit tx: Tx) -> Text {
    seated = access.as_player(db, user, @game_id)
    if access.rematch(db, seated) is not none {
      fail calls.invalid("Someone has already opened a rematch. You'll find it among your games.")
    }

    rematch_id = tx.new_id()
    game = seated.game.rematch(@game_id, user.id, read_word(@start, "start"), @pace, tx.now)
    for seat, player in game.players {
      if player.is_person() { continue }
      word = draws.destination(game.start, @rolls[seat])
      save_destination(edit db, rematch_id, player.user_id, word)
    }

    db.games.insert(rematch_id, game)
    rematch_id
  }
}

// `players` has their names, with the host's first, and `are_computers` is in the same order.
pub data Invitation {
  start: Word,
  pace: Pace,
  players: List<Text>,
  are_computers: List<Bool>,
  is_full: Bool,
  is_barred: Bool,
}

// Gives none once the game has started.
export query invitation(user: User, db: State, game_id: Text) -> Invitation? {
  claim if succeeds {
    (result is not none) == (db.games.row(game_id)?.phase is some(:lobby))
  }

  game = try access.invitation(db, game_id)
  Invitation {
    start: game.start,
    pace: game.pace,
    players: seat_names.of(db, game),
    are_computers: game.players.map(player => not player.is_person()),
    is_full: game.players.size == max_players,
    is_barred: access.is_barred(user, game),
  }
}

export mutation join(user: User, edit db: State, edit tx: Tx, game_id: Text) {
  var game = access.invitation(db, game_id)
    else fail calls.not_found("That game has started, or has been called off.")
  game.join(user.id, tx.now)
  db.games.put(game_id, game)
}

export mutation add_computer(_: User, game_id: Text) -> After<NewComputer, ()> {
  After(NewComputer { game_id, roll: draws.roll() })
}

pub data NewComputer { game_id: Text, roll: Int }

pub NewComputer is backend.Change {
  fn save(self, user: User, edit db: State, edit tx: Tx) {
    var game = access.as_host(db, user, @game_id).game
    computer_id = tx.new_id()
    game.add_computer(computer_id, tx.now)
    save_destination(edit db, @game_id, computer_id, draws.destination(game.start, @roll))
    db.games.put(@game_id, game)
  }
}

fn save_destination(edit db: State, game_id: Str, owner_id: Str, word: Word) {
  db.destinations.put((game_id, owner_id), Private(owner_id, Destination { word }))
}

export mutation pick(user: User, edit db: State, edit tx: Tx, game_id: Text, destination: Text) {
  claim if succeeds {
    identical(referee.saved_destination(db, game_id, user.id), words.parse(destination))
  } else {
    identical(db, old db)
  }

  seated = access.as_player(db, user, game_id)
  word = read_word(destination, "destination")
  var game = seated.game
  game.accept_destination(seated.seat, word, tx.now)
  db.games.put(game_id, game)
  save_destination(edit db, game_id, user.id, word)
}

export mutation leave(user: User, edit db: State, edit tx: Tx, game_id: Text) {
  var game = access.as_player(db, user, game_id).game
  game.unseat(user.id, tx.now)
  db.games.put(game_id, game)
  db.destinations.remove((game_id, user.id))
}

export mutation remove(user: User, edit db: State, edit tx: Tx, game_id: Text, player_id: Text) {
  var game = access.as_host(db, user, game_id).game
  game.remove(player_id, tx.now)
  db.games.put(game_id, game)
  db.destinations.remove((game_id, player_id))
}

// Deletes a game that hasn't started.
export mutation cancel(user: User, edit db: State, game_id: Text) {
  game = access.as_host(db, user, game_id).game
  game.check_not_started()
  spec before = db.destinations
  for done, player in game.players {
    invariant every key: (Text, Text) {
      is_removed = key.0 == game_id and game.players[..done].any(it => it.user_id == key.1)
      if is_removed {
        db.destinations.row(key) is none
      } else {
        identical(db.destinations.row(key), before.row(key))
      }
    }

    db.destinations.remove((game_id, player.user_id))
  }

  db.games.remove(game_id)
}

export mutation start(user: User, edit db: State, edit tx: Tx, game_id: Text) {
  var game = access.as_host(db, user, game_id).game
  game.begin(tx.now)
  db.games.put(game_id, game)
}
