// Setting a game up, from its invitation to its start. The `prove` steps are for the proofs of the
// store's rules.
part lobby_destinations

import calls
import server/backend { After, Tx, User }
import server/private_rows { Private }
import server/store
import ../share/setup { Pace, max_players }
import ../share/words { Word }
import ./access
import ./draws
import ./game { Game, Player, are_just_computers_ready }
import ./referee
import ./rules
import ./seat_names
import ./state { Destination, State }
import ./typed_words { read_word }

// Returns the new game's id.
export mutation create(user: User, edit db: State, edit tx: Tx, start: Text, pace: Pace) -> Text {
  game_id = tx.new_id()
  db.games.insert(game_id, Game(user.id, read_word(start, "start"), pace, tx.now))
  game_id
}

// Opens a lobby for the players of a finished game, and returns its id.
export mutation rematch(_: User, game_id: Text, start: Text, pace: Pace) -> After<Rematch, Text> {
  After(Rematch { game_id, start, pace, rolls: roll_for_each_seat() })
}

pub data Rematch { game_id: Text, start: Text, pace: Pace, rolls: List<Int> }

pub Rematch is backend.Change {
  fn save(self, user: User, edit db: State, edit tx: Tx) -> Text {
    seated = access.as_player(db, user, @game_id)
    if access.rematch(db, seated) is not none {
      fail calls.invalid("Someone has already opened a rematch. You'll find it among your games.")
    }

    rematch_id = tx.new_id()
    game = seated.game.rematch(@game_id, user.id, read_word(@start, "start"), @pace, tx.now)
    draw_for_computers(edit db.destinations, rematch_id, game, @rolls)
    db.games.insert(rematch_id, game)
    rematch_id
  }
}

// `players` has their names, with the host's first, and `are_computers` is in the same order.
pub data Invitation {
  start: Word,
  pace: Pace,
  players: List<Text>,
  are_computers: List<Bool>,
  is_full: Bool,
  is_barred: Bool,
}

// Gives none once the game has started.
export query invitation(user: User, db: State, game_id: Text) -> Invitation? {
  claim if succeeds {
    (result is not none) == (db.games.row(game_id)?.phase is some(:lobby))
  }

  game = try access.invitation(db, game_id)
  Invitation {
    start: game.start,
    pace: game.pace,
    players: seat_names.of(db, game),
    are_computers: game.players.map(player => not player.is_person()),
    is_full: game.players.size == max_players,
    is_barred: access.is_barred(user, game),
  }
}

export mutation join(user: User, edit db: State, edit tx: Tx, game_id: Text) {
  var game = access.invitation(db, game_id)
    else fail calls.not_found("That game has started, or has been called off.")
  game.join(user.id, tx.now)
  db.games.put(game_id, game)
}

export mutation add_computer(_: User, game_id: Text) -> After<NewComputer, ()> {
  After(NewComputer { game_id, roll: draws.roll() })
}

pub data NewComputer { game_id: Text, roll: Int }

pub NewComputer is backend.Change {
  fn save(self, user: User, edit db: State, edit tx: Tx) {
    var game = access.as_host(db, user, @game_id).game
    spec was = game
    computer_id = tx.new_id()
    game.add_computer(computer_id, tx.now)
    prove was.phase is :lobby and game.players.all(player => player.guesses.is_empty())
    prove rules.spends_only_own_guesses(was, game, user.id)
    drawn = draws.destination(game.start, @roll)
    save_destination(edit db.destinations, @game_id, computer_id, drawn)
    db.games.put(@game_id, game)
  }
}

export mutation change_start(_: User, game_id: Text, start: Text) -> After<NewStart, ()> {
  After(NewStart { game_id, start, rolls: roll_for_each_seat() })
}

pub data NewStart { game_id: Text, start: Text, rolls: List<Int> }

pub NewStart is backend.Change {
  fn save(self, user: User, edit db: State, edit tx: Tx) {
    claim if fails or words.parse(@start) == (old db).games.row(@game_id)?.start {
      identical(db, old db)
    } else {
      db.games.row(@game_id) is some(saved)
        and words.parse(@start) is some(new_start)
        and saved.start == new_start
        and every seat, player in saved.players {
          destination = referee.saved_destination(db, @game_id, player.user_id)
          if player.is_person() {
            destination is none
          } else {
            destination == draws.destinations(new_start, @rolls)[seat]
          }
        }
    }

    var game = access.as_host(db, user, @game_id).game
    is_changed = game.change_start(read_word(@start, "start"), tx.now)
    if not is_changed { return }
    reset_destinations(edit db.destinations, @game_id, game, @rolls)
    db.games.put(@game_id, game)
  }
}

export mutation pick(user: User, edit db: State, edit tx: Tx, game_id: Text, destination: Text) {
  claim if succeeds {
    identical(referee.saved_destination(db, game_id, user.id), words.parse(destination))
  } else {
    identical(db, old db)
  }

  seated = access.as_player(db, user, game_id)
  word = read_word(destination, "destination")
  var game = seated.game
  game.accept_destination(seated.seat, word, tx.now)
  db.games.put(game_id, game)
  save_destination(edit db.destinations, game_id, user.id, word)
}

export mutation leave(user: User, edit db: State, edit tx: Tx, game_id: Text) {
  var game = access.as_player(db, user, game_id).game
  game.unseat(user.id, tx.now)
  db.games.put(game_id, game)
  db.destinations.remove((game_id, user.id))
}

export mutation remove(user: User, edit db: State, edit tx: Tx, game_id: Text, player_id: Text) {
  var game = access.as_host(db, user, game_id).game
  spec was = game
  game.remove(player_id, tx.now)
  prove rules.bars_whoever_is_removed(was, game, user.id)
  db.games.put(game_id, game)
  db.destinations.remove((game_id, player_id))
}

// Deletes a game that hasn't started.
export mutation cancel(user: User, edit db: State, game_id: Text) {
  game = access.as_host(db, user, game_id).game
  game.check_not_started()
  remove_destinations(edit db.destinations, game_id, game)
  db.games.remove(game_id)
}

export mutation start(user: User, edit db: State, edit tx: Tx, game_id: Text) {
  var game = access.as_host(db, user, game_id).game
  game.begin(tx.now)
  db.games.put(game_id, game)
}
