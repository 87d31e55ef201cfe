// A game, as one of its players sees it.
import server/backend { User }
import ../share/ladder { Rung }
import ../share/setup { Pace }
import ../share/words { Word }
import ./access
import ./game { Phase, Player, Remark, Seat }
import ./seat_names
import ./state { State }

// `word` is none if it's hidden from the user.
pub data GuessView { rival: Seat, is_right: Bool, word: Word? }

pub data PlayerView {
  key id: Text,
  seat: Seat,
  name: Text,
  is_computer: Bool = false,
  is_ready: Bool,
  has_bowed_out: Bool,
  destination: Word?,  // This is none if it's hidden from the user, or hasn't been picked.
  guesses: List<GuessView>,
}

pub data GameView {
  id: Text,
  start: Word,
  previous_start: Word?,
  pace: Pace,
  phase: Phase,
  players: List<PlayerView>,
  rungs: List<Rung>,
  remarks: List<Remark>,
  my_seat: Seat,
  rematch_id: Text?,
}

// Gives none unless the user is one of the game's players.
export query get(user: User, db: State, game_id: Text) -> GameView? {
  claim if succeeds {
    (result is not none)
      == (db.games.row(game_id) is some(saved)
        and saved.players.any(it => it.user_id == user.id and it.is_person()))
  }

  seated = try access.find_seat(db, user, game_id)
  game = seated.game
  names = seat_names.of(db, game)
  players = List.filled_by(
    game.players.size,
    seat => show_player(db, user, game_id, seat, game.players[seat], names[seat]),
  )
  GameView {
    id: game_id,
    start: game.start,
    previous_start: game.previous_start,
    pace: game.pace,
    phase: game.phase,
    players,
    rungs: game.rungs,
    remarks: game.remarks,
    my_seat: seated.seat,
    rematch_id: access.rematch(db, seated),
  }
}

fn show_player(
  db: State,
  user: User,
  game_id: Str,
  seat: Seat,
  player: Player,
  name: Str,
) -> PlayerView {
  tried = access.guessed_words(db, user, game_id, player.user_id)
  guesses = List.filled_by(player.guesses.size, index => {
    guess = player.guesses[index]
    GuessView { rival: guess.rival, is_right: guess.is_right, word: tried.get(index) }
  })

  PlayerView {
    id: player.user_id,
    seat,
    name,
    is_computer: not player.is_person(),
    is_ready: player.is_ready,
    has_bowed_out: player.has_bowed_out,
    destination: access.destination(db, user, game_id, player.user_id),
    guesses,
  }
}
