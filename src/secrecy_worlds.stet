// Two worlds that differ only in a rival's secrets. A proof makes the same call in both, and
// compares the replies, the refusals and all else that's saved.
part of secrecy

pub data Secrets { destination: Word, guessed: List<Word> }

// What one rival is hiding in one game, in each of the two worlds.
pub data Rival { game_id: Text, id: Text, one: Secrets, other: Secrets }

// Any rows, any caller, the game that the call names, and any rival in that game or another.
pub data Trial { db: State, user: User, game_id: Text, rival: Rival }

inline fn world_with(db: State, rival: Rival, secrets: Secrets) -> State {
  var world = copy db
  key = (rival.game_id, rival.id)
  world.destinations.put(key, Private(rival.id, Destination { word: secrets.destination }))
  world.guessed_words.put(key, Private(rival.id, GuessedWords { words: secrets.guessed }))
  world
}

// Makes a call in the world where the rival has these secrets. Returns how it went, and the rows
// that it left.
inline fn call_in_world<T, E>(
  db: State,
  edit tx: Tx,
  rival: Rival,
  secrets: Secrets,
  call: fn(edit State, edit Tx) -> T fails E,
) -> (Outcome<T, E>, State) {
  var world = world_with(db, rival, secrets)
  reply = call(edit world, edit tx) catch failure { return (:refused(failure), world) }
  (:replied(reply), world)
}

// Whether the worlds still differ only in that rival's secrets.
spec fn look_alike(one: State, other: State, rival: Rival) -> Bool {
  State { names, games, destinations, guessed_words } = one  // A new table has to be listed here.
  identical(names, other.names) and identical(games, other.games) and every key: (Text, Text) {
    (key.0 == rival.game_id and key.1 == rival.id)
      or (identical(destinations.row(key), other.destinations.row(key))
        and identical(guessed_words.row(key), other.guessed_words.row(key)))
  }
}
