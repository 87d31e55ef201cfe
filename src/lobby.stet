// Setting a game up, from its invitation to its start.
import calls
import server/backend { After, Tx, User }
import server/private_rows { Private }
import server/store
import ../share/setup { Pace, max_players }
import ../share/words { Word }
import ./access
import ./draws
import ./game { Game, Player, Seat }
import ./referee
import ./rules
import ./seat_names
import ./state { Destination, State }
import ./typed_words { read_word }

type Destinations = store.Table<(Text, Text), Private<Destination>>

// Returns the new game's id.
export mutation create(user: User, edit db: State, edit tx: Tx, start: Text, pace: Pace) -> Text {
  game_id = tx.new_id()
  db.games.insert(game_id, Game(user.id, read_word(start, "start"), pace, tx.now))
  game_id
}

// Opens a lobby for the players of a finished game, and returns its id.
export mutation rematch(_: User, game_id: Text, start: Text, pace: Pace) -> After<Rematch, Text> {
  After(Rematch { game_id, start, pace, rolls: roll_for_each_seat() })
}

// A computer may have any of them.
fn roll_for_each_seat() -> List<Int> { List.filled_by(max_players, _ => draws.roll()) }

pub data Rematch { game_id: Text, start: Text, pace: Pace, rolls: List<Int> }

pub Rematch is backend.Change {
  fn save(self, user: User, edit db: State, edit tx: Tx) -> Text {
    seated = access.as_player(db, user, @game_id)
    if access.rematch(db, seated) is not none {
      fail calls.invalid("Someone has already opened a rematch. You'll find it among your games.")
    }

    rematch_id = tx.new_id()
    game = seated.game.rematch(@game_id, user.id, read_word(@start, "start"), @pace, tx.now)
    drawn = draws.destinations(game.start, @rolls)
    save_computers_words(edit db.destinations, rematch_id, game, 0, drawn)
    prove every player in game.players {
      key = (rematch_id, player.user_id)
      if player.is_ready {
        db.destinations.row(key)?.owner == player.user_id
      } else {
        identical(db.destinations.row(key), (old db).destinations.row(key))
      }
    }

    db.games.insert(rematch_id, game)
    rematch_id
  }
}

// Saves a destination for each computer from the seat `first` on. `drawn` has a word for each of
// those seats.
fn save_computers_words(
  edit destinations: Destinations,
  game_id: Str,
  game: Game,
  first: Seat,
  drawn: [Word],
) {
  require first <= game.players.size <= first + drawn.size
  claim has_saved(old destinations, destinations, game_id, game, first, game.players.size, drawn)
  claim gains_only(old destinations, destinations, game_id, drawn)

  spec before = destinations
  for seat in first..game.players.size {
    invariant has_saved(before, destinations, game_id, game, first, seat, drawn)

    player = game.players[seat]
    if player.is_person() { continue }
    picked = Destination { word: drawn[seat - first] }
    destinations.put((game_id, player.user_id), Private(player.user_id, picked))
  }
}

// Whether each computer in the seats `first..end` has been given its word, and nothing else has
// changed.
spec fn has_saved(
  before: Destinations,
  after: Destinations,
  game_id: Str,
  game: Game,
  first: Seat,
  end: Int,
  drawn: [Word],
) -> Bool {
  require end <= first + drawn.size

  every key: (Text, Text) {
    if key.0 == game_id
        and game.seat_of(key.1) is some(seat)
        and first <= seat < end
        and not game.players[seat].is_person() {
      identical(after.row(key), some(Private(key.1, Destination { word: drawn[seat - first] })))
    } else {
      identical(after.row(key), before.row(key))
    }
  }
}

// Whether each row that has changed is one of this game's, and has one of these words.
spec fn gains_only(before: Destinations, after: Destinations, game_id: Str, drawn: [Word]) -> Bool {
  every key: (Text, Text) {
    identical(after.row(key), before.row(key))
      or (key.0 == game_id
        and after.row(key) is some(row)
        and row.read(private_rows.read_as(row.owner)) is some(picked)
        and drawn.has(picked.word))
  }
}

// `players` has their names, with the host's first, and `are_computers` is in the same order.
pub data Invitation {
  start: Word,
  pace: Pace,
  players: List<Text>,
  are_computers: List<Bool>,
  is_full: Bool,
  is_barred: Bool,
}

// Gives none once the game has started.
export query invitation(user: User, db: State, game_id: Text) -> Invitation? {
  claim if succeeds {
    (result is not none) == (db.games.row(game_id)?.phase is some(:lobby))
  }

  game = try access.invitation(db, game_id)
  Invitation {
    start: game.start,
    pace: game.pace,
    players: seat_names.of(db, game),
    are_computers: game.players.map(player => not player.is_person()),
    is_full: game.players.size == max_players,
    is_barred: access.is_barred(user, game),
  }
}

export mutation join(user: User, edit db: State, edit tx: Tx, game_id: Text) {
  var game = access.invitation(db, game_id)
    else fail calls.not_found("That game has started, or has been called off.")
  game.join(user.id, tx.now)
  db.games.put(game_id, game)
}

export mutation add_computer(_: User, game_id: Text) -> After<NewComputer, ()> {
  After(NewComputer { game_id, roll: draws.roll() })
}

pub data NewComputer { game_id: Text, roll: Int }

pub NewComputer is backend.Change {
  fn save(self, user: User, edit db: State, edit tx: Tx) {
    var game = access.as_host(db, user, @game_id).game
    spec was = game
    game.add_computer(tx.new_id(), tx.now)
    prove was.phase is :lobby and game.players.all(player => player.guesses.is_empty())
    prove rules.spends_only_own_guesses(was, game, user.id)
    drawn = draws.destinations(game.start, [@roll])
    save_computers_words(edit db.destinations, @game_id, game, game.players.size - 1, drawn)
    db.games.put(@game_id, game)
  }
}

export mutation change_start(_: User, game_id: Text, start: Text) -> After<NewStart, ()> {
  After(NewStart { game_id, start, rolls: roll_for_each_seat() })
}

pub data NewStart { game_id: Text, start: Text, rolls: List<Int> }

pub NewStart is backend.Change {
  fn save(self, user: User, edit db: State, edit tx: Tx) {
    claim if fails or words.parse(@start) == (old db).games.row(@game_id)?.start {
      identical(db, old db)
    } else {
      db.games.row(@game_id) is some(saved)
        and words.parse(@start) is some(new_start)
        and saved.start == new_start
        and every seat, player in saved.players {
          destination = referee.saved_destination(db, @game_id, player.user_id)
          if player.is_person() {
            destination is none
          } else {
            destination == draws.destinations(new_start, @rolls)[seat]
          }
        }
    }

    var game = access.as_host(db, user, @game_id).game
    spec was = game
    (earlier, word) = (copy game.start, read_word(@start, "start"))
    game.change_start(word, tx.now)
    if word == earlier { return }
    remove_destinations(edit db.destinations, @game_id, game)
    drawn = draws.destinations(word, @rolls)
    save_computers_words(edit db.destinations, @game_id, game, 0, drawn)
    prove every seat, player in game.players { game.seat_of(player.user_id) == seat }
    prove every seat, player in game.players {
      player.is_person() or referee.saved_destination(db, @game_id, player.user_id) == drawn[seat]
    }

    // So each of its players is ready just if their destination is saved.
    prove every player in was.players { game.players.any(it => it.user_id == player.user_id) }
    prove every key: (Text, Text) {
      if key.0 != @game_id or game.players.all(it => it.user_id != key.1) {
        identical(db.destinations.row(key), (old db).destinations.row(key))
      } else if game.players.any(it => it.user_id == key.1 and it.is_ready) {
        db.destinations.row(key)?.owner == key.1
      } else {
        db.destinations.row(key) is none
      }
    }

    db.games.put(@game_id, game)
  }
}

export mutation pick(user: User, edit db: State, edit tx: Tx, game_id: Text, destination: Text) {
  claim if succeeds {
    identical(referee.saved_destination(db, game_id, user.id), words.parse(destination))
  } else {
    identical(db, old db)
  }

  seated = access.as_player(db, user, game_id)
  word = read_word(destination, "destination")
  var game = seated.game
  game.accept_destination(seated.seat, word, tx.now)
  db.games.put(game_id, game)
  db.destinations.put((game_id, user.id), Private(user.id, Destination { word }))
}

export mutation leave(user: User, edit db: State, edit tx: Tx, game_id: Text) {
  var game = access.as_player(db, user, game_id).game
  game.unseat(user.id, tx.now)
  db.games.put(game_id, game)
  db.destinations.remove((game_id, user.id))
}

export mutation remove(user: User, edit db: State, edit tx: Tx, game_id: Text, player_id: Text) {
  var game = access.as_host(db, user, game_id).game
  spec was = game
  game.remove(player_id, tx.now)
  prove rules.bars_whoever_is_removed(was, game, user.id)
  db.games.put(game_id, game)
  db.destinations.remove((game_id, player_id))
}

// Deletes a game that hasn't started.
export mutation cancel(user: User, edit db: State, game_id: Text) {
  game = access.as_host(db, user, game_id).game
  game.check_not_started()
  remove_destinations(edit db.destinations, game_id, game)
  db.games.remove(game_id)
}

fn remove_destinations(edit destinations: Destinations, game_id: Str, game: Game) {
  claim has_removed(old destinations, destinations, game_id, game.players)

  spec before = destinations
  for done, player in game.players {
    invariant has_removed(before, destinations, game_id, game.players[..done])

    destinations.remove((game_id, player.user_id))
  }
}

// Whether these players' destinations have gone, and nothing else has changed.
spec fn has_removed(
  before: Destinations,
  after: Destinations,
  game_id: Str,
  players: [Player],
) -> Bool {
  every key: (Text, Text) {
    if key.0 == game_id and players.any(it => it.user_id == key.1) {
      after.row(key) is none
    } else {
      identical(after.row(key), before.row(key))
    }
  }
}

export mutation start(user: User, edit db: State, edit tx: Tx, game_id: Text) {
  var game = access.as_host(db, user, game_id).game
  game.begin(tx.now)
  db.games.put(game_id, game)
}
