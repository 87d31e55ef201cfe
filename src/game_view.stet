// A game, as one of its players sees it.
import server/backend { User }
import ../share/ladder { Rung }
import ../share/setup { Pace }
import ../share/words { Word }
import ./access
import ./account
import ./game { Phase, Seat }
import ./state { State }

// `destination` is none if it's hidden from the user, or hasn't been picked.
pub data PlayerView { key id: Text, seat: Seat, name: Text, is_ready: Bool, destination: Word? }

pub data GameView {
  id: Text,
  start: Word,
  pace: Pace,
  phase: Phase,
  players: List<PlayerView>,
  rungs: List<Rung>,
  my_seat: Seat,
}

// Gives none unless the user is one of the game's players.
export query get(user: User, db: State, game_id: Text) -> GameView? {
  seated = try access.find_seat(db, user, game_id)
  game = seated.game
  players = List.filled_by(game.players.size, seat => {
    player = game.players[seat]
    PlayerView {
      id: player.user_id,
      seat,
      name: account.name_of(db, player.user_id),
      is_ready: player.is_ready,
      destination: access.destination(db, user, game_id, player.user_id),
    }
  })

  GameView {
    id: game_id,
    start: game.start,
    pace: game.pace,
    phase: game.phase,
    players,
    rungs: game.rungs,
    my_seat: seated.seat,
  }
}
