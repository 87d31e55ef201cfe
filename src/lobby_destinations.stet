// Saving and removing a lobby's destinations. The claims and steps are for the proofs of the
// store's rules, which follow an inline function's edits as if they were its caller's.
part of lobby

type Destinations = store.Table<(Text, Text), Private<Destination>>

fn save_destination(edit destinations: Destinations, game_id: Str, owner_id: Str, word: Word) {
  claim destinations.differs_only_at(old destinations, (game_id, owner_id))
  claim identical(
    destinations.row((game_id, owner_id)),
    some(Private(owner_id, Destination { word })),
  )

  // The store's rules read the row back, and their proofs don't find this for themselves.
  claim destinations.row((game_id, owner_id)) is some(row)
    and row.owner == owner_id
    and row.read(private_rows.read_as(row.owner)) is some(picked)
    and identical(picked.word, word)

  destinations.put((game_id, owner_id), Private(owner_id, Destination { word }))
}

// A mutation rolls before it can read the game, so a computer may turn out to have any seat.
fn roll_for_each_seat() -> List<Int> { List.filled_by(max_players, _ => draws.roll()) }

// Gives each computer the word that its seat's roll draws.
inline fn draw_for_computers(
  edit destinations: Destinations,
  game_id: Str,
  game: Game,
  rolls: [Int],
) {
  save_computers_words(edit destinations, game_id, game, draws.destinations(game.start, rolls))
}

// For a new starting word. Each person is left with no destination, and each computer draws again.
inline fn reset_destinations(
  edit destinations: Destinations,
  game_id: Str,
  game: Game,
  rolls: [Int],
) {
  proved require are_just_computers_ready(game.players)

  spec before = destinations
  remove_destinations(edit destinations, game_id, game)
  draw_for_computers(edit destinations, game_id, game, rolls)

  // So each of its players is ready just if their destination is saved.
  prove every key: (Text, Text) {
    if key.0 != game_id or game.players.all(it => it.user_id != key.1) {
      identical(destinations.row(key), before.row(key))
    } else if game.players.any(it => it.user_id == key.1 and it.is_ready) {
      destinations.row(key)?.owner == key.1
    } else {
      destinations.row(key) is none
    }
  }
}

// `drawn` has a word for each seat. This is given the words, since a claim on how it draws them too
// is much slower to prove.
fn save_computers_words(edit destinations: Destinations, game_id: Str, game: Game, drawn: [Word]) {
  require game.players.size <= drawn.size
  claim has_saved(old destinations, destinations, game_id, game, game.players.size, drawn)
  claim gains_only(old destinations, destinations, game_id, drawn)
  claim every seat, player in game.players {
    row = destinations.row((game_id, player.user_id))
    if player.is_person() {
      identical(row, (old destinations).row((game_id, player.user_id)))
    } else {
      row?.owner == player.user_id
        and row?.read(private_rows.read_as(player.user_id))?.word == drawn[seat]
    }
  }

  spec before = destinations
  for seat, player in game.players {
    invariant has_saved(before, destinations, game_id, game, seat, drawn)

    if player.is_person() { continue }
    save_destination(edit destinations, game_id, player.user_id, drawn[seat])
  }

  prove every seat, player in game.players { game.seat_of(player.user_id) == seat }
}

// Whether each computer before the seat `end` has been given its word, and nothing else has
// changed.
spec fn has_saved(
  before: Destinations,
  after: Destinations,
  game_id: Str,
  game: Game,
  end: Int,
  drawn: [Word],
) -> Bool {
  require end <= drawn.size

  every key: (Text, Text) {
    if key.0 == game_id
        and game.seat_of(key.1) is some(seat)
        and seat < end
        and not game.players[seat].is_person() {
      identical(after.row(key), some(Private(key.1, Destination { word: drawn[seat] })))
    } else {
      identical(after.row(key), before.row(key))
    }
  }
}

// Whether each row that has changed is one of this game's, and has one of these words.
spec fn gains_only(before: Destinations, after: Destinations, game_id: Str, drawn: [Word]) -> Bool {
  every key: (Text, Text) {
    identical(after.row(key), before.row(key))
      or (key.0 == game_id
        and after.row(key) is some(row)
        and row.read(private_rows.read_as(row.owner)) is some(picked)
        and drawn.has(picked.word))
  }
}

fn remove_destinations(edit destinations: Destinations, game_id: Str, game: Game) {
  claim has_removed(old destinations, destinations, game_id, game.players)

  spec before = destinations
  for done, player in game.players {
    invariant has_removed(before, destinations, game_id, game.players[..done])

    destinations.remove((game_id, player.user_id))
  }
}

// Whether these players' destinations have gone, and nothing else has changed.
spec fn has_removed(
  before: Destinations,
  after: Destinations,
  game_id: Str,
  players: [Player],
) -> Bool {
  every key: (Text, Text) {
    if key.0 == game_id and players.any(it => it.user_id == key.1) {
      after.row(key) is none
    } else {
      identical(after.row(key), before.row(key))
    }
  }
}
