// Who may see and do what. Queries and mutations get their rows from these functions, and don't
// test the user themselves.
import calls
import server/backend { User }
import server/private_rows
import ../share/setup { host_seat }
import ../share/words { Word }
import ./computer { Secrets }
import ./game { Game, Seat }
import ./state { State }

// A game, and the place that the user or a computer has in it.
pub check Seated { pub readonly id: Text, pub readonly game: Game, pub readonly seat: Seat }

// Returns none unless the user is one of the game's players.
pub fn find_seat(db: State, user: User, game_id: Str) -> Seated? {
  // Whatever their id is, nobody acts for a computer.
  claim if result is some(seated) { seated.game.players[seated.seat].is_person() }

  game = try db.games.get(game_id)
  seat = try game.seat_of(user.id)
  if not game.players[seat].is_person() { return none }
  Seated { id: game_id, game, seat }
}

pub fn own_games(db: State, user: User) -> List<Seated> {
  db.games.all_with_key(it => it.player, user.id).keys().filter_map(id => find_seat(db, user, id))
}

// A stranger gets the same refusal whether or not there's such a game.
pub fn as_player(db: State, user: User, game_id: Str) -> Seated {
  find_seat(db, user, game_id) else fail calls.not_found("You aren't in that game.")
}

pub fn as_host(db: State, user: User, game_id: Str) -> Seated {
  seated = as_player(db, user, game_id)
  if seated.seat != host_seat { fail calls.forbidden("Only the host can do that.") }
  seated
}

// Returns none unless a computer has the turn, and its time to act has come.
pub fn computer_in_turn(db: State, game_id: Str, now: Moment) -> Seated? {
  game = try db.games.get(game_id)
  :playing(turn) = copy game.phase else return none
  if now < try game.computer_acts_at() { return none }
  Seated { id: game_id, game, seat: turn.seat }
}

// A game's id can't be guessed, so it serves as the invitation until the game starts.
pub fn invitation(db: State, game_id: Str) -> Game? {
  game = try db.games.get(game_id)
  if game.phase is :lobby { game } else { none }
}

pub fn is_barred(user: User, game: Game) -> Bool { game.barred.has(user.id) }

// The id of a game's rematch, if it has one.
pub fn rematch(db: State, seated: Seated) -> Text? {
  db.games.find(it => it.rematch_of, seated.id)?.0
}

// Whether the user may see a player's secrets: always their own, and a rival's once it's all over.
fn may_see_secrets(db: State, user: User, game_id: Str, owner_id: Str) -> Bool {
  owner_id == user.id or find_seat(db, user, game_id)?.game.phase is some(:over(_))
}

// Returns a player's destination, if they've picked one and the user may see it.
pub fn destination(db: State, user: User, game_id: Str, owner_id: Str) -> Word? {
  claim if result is not none and owner_id != user.id { has_finished(db, user, game_id) }

  if not may_see_secrets(db, user, game_id, owner_id) { return none }
  stored = try db.destinations.get((game_id, owner_id))
  stored.read(private_rows.read_as(owner_id))?.word
}

// Returns the words that a player has guessed, in order, or nothing if the user may not see them.
pub fn guessed_words(db: State, user: User, game_id: Str, owner_id: Str) -> List<Word> {
  claim if not result.is_empty() and owner_id != user.id { has_finished(db, user, game_id) }

  if not may_see_secrets(db, user, game_id, owner_id) { return [] }
  stored = db.guessed_words.get((game_id, owner_id)) else return []
  stored.read(private_rows.read_as(owner_id))?.words else []
}

// A computer sees its own secrets, and nobody else's.
pub fn computers_secrets(db: State, seated: Seated) -> Secrets {
  require not seated.game.players[seated.seat].is_person()

  own_id = seated.game.players[seated.seat].user_id
  reader = private_rows.read_as(own_id)
  picked = db.destinations.get((seated.id, own_id))
  tried = db.guessed_words.get((seated.id, own_id))
  Secrets {
    destination: picked?.read(reader)?.word else panic("a computer draws as it's seated"),
    guessed: tried?.read(reader)?.words else [],
  }
}

// Whether the user played in this game, and it's over.
spec fn has_finished(db: State, user: User, game_id: Str) -> Bool {
  db.games.row(game_id) is some(game)
    and game.phase is :over(_)
    and game.players.any(player => player.user_id == user.id)
}
