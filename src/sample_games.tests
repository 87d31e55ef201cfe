// Games for the tests that set the rows up directly, with no server. Ann hosts each, from COLD
// unless it says otherwise, and everyone's destination is WARM. Her rivals are Bo and then Cy.
import server/private_rows { Private }
import ../share/words { Word }
import ./game { Game, Guess }
import ./state { Destination, GuessedWords, State }

pub const noon = Moment.epoch()

pub const all_warm: List<Word> = ["WARM", "WARM", "WARM"]

pub fn ready_lobby(start: Word = "COLD") -> Game {
  var game = Game("ann", start, :quick, noon)
  for seat, id in ["ann", "bo", "cy"] {
    game.join(id, noon)
    game.accept_destination(seat, "WARM", noon)
  }

  game
}

// Ann has added a computer, whose id is "ember".
pub fn lobby_with_ember() -> Game {
  var game = ready_lobby()
  game.add_computer("ember", noon)
  game
}

// The lobby's game has started, and these words have been played.
pub fn started(take game: Game, moves: [Word] = []) -> Game {
  game.begin(noon)
  destinations = game.players.map(_ => Word("WARM"))
  for word in moves { game.climb(word, destinations, noon) }
  game
}

pub fn bos_turn(start: Word = "COLD") -> Game { started(ready_lobby(start)) }

// It's Bo's turn at WARD.
pub fn one_move_from_warm() -> Game { started(ready_lobby(), moves: ["CORD", "CARD", "WARD"]) }

// Whoever has the turn has put this word forward.
pub fn disputing(take game: Game, word: Word) -> Game {
  game.open_dispute(word, noon)
  game
}

pub fn bos_wold_waiting() -> Game { disputing(bos_turn(), "WOLD") }

// It's still Bo's turn, and Ann has rejected each of these words of his. One that's listed stands
// for a word that has been added to the list since.
pub fn after_rejections(rejected: [Word], start: Word = "COLD") -> Game {
  var game = bos_turn(start)
  for word in rejected {
    game.open_dispute(word, noon)
    game.reject(word, noon)
  }

  game
}

// ENVY is a dead end, and Bo and Cy have passed there.
pub fn ann_last_to_pass() -> Game {
  var game = bos_turn("ENVY")
  for seat in [1, 2] { game.pass(seat, "ENVY", noon) }
  game
}

pub fn cy_missed_and_bowed_out() -> Game {
  var game = bos_turn()
  game.record_guess(2, Guess { rival: 1, is_right: false }, noon)
  game.bow_out(2, noon)
  game
}

pub fn called_off_with_ember() -> Game {
  var game = started(lobby_with_ember())
  game.call_off(noon)
  game
}

// Ann's only rivals are the computers "ember" and "flint".
fn lobby_of_computers() -> Game {
  var game = Game("ann", "COLD", :quick, noon)
  game.accept_destination(0, "WARM", noon)
  for id in ["ember", "flint"] { game.add_computer(id, noon) }
  game
}

pub fn embers_turn() -> Game { started(lobby_of_computers()) }

pub fn lone_hosts_turn() -> Game { started(lobby_of_computers(), moves: ["COLT", "BOLT"]) }

// The rows of just this game, whose id is "game".
pub fn saved(game: Game) -> State {
  var db = State {}
  add_game(edit db, "game", game)
  db
}

// Each guess that has been made was HEAT.
pub fn add_game(edit db: State, game_id: Str, game: Game) {
  db.games.insert(game_id, game)
  for player in game.players {
    set_destination(edit db, game_id, player.user_id, "WARM")
    if player.guesses.is_empty() { continue }
    set_guessed_words(edit db, game_id, player.user_id, player.guesses.map(_ => Word("HEAT")))
  }
}

pub fn set_destination(edit db: State, game_id: Str, owner_id: Str, word: Word) {
  db.destinations.put((game_id, owner_id), Private(owner_id, Destination { word }))
}

pub fn set_guessed_words(edit db: State, game_id: Str, owner_id: Str, tried: List<Word>) {
  db.guessed_words.put((game_id, owner_id), Private(owner_id, GuessedWords { words: tried }))
}
