// One game, as all of its players may know it. Its secrets are in tables of their own, so nothing
// that's worked out from a Game can give one away. Its parts have the changes that it allows.
part game_seats

import calls
import server/store
import ../share/setup { Pace, host_seat, max_players, min_players }
import ../share/words { Word }

// A position in a game's list of players.
pub type Seat = Size

// A player is ready once they've picked a destination.
pub data Player { user_id: Text, is_ready: Bool = false }

pub data Turn { seat: Seat, began: Moment }

pub type Phase = lobby | playing(Turn)

pub type Game {
  pub readonly start: Word,
  pub readonly pace: Pace,
  pub readonly players: List<Player>,
  pub readonly phase: Phase = :lobby,
  pub readonly updated: Moment,
}
  claim 1 <= @players.size <= max_players

pub Game is store.Row

pub fn Game.new(host_id: Str, start: Word, pace: Pace, now: Moment) -> Game {
  Game { start, pace, players: [Player { user_id: host_id }], updated: now }
}

pub fn Game.seat_of(self, user_id: Str) -> Seat? {
  claim if result is some(seat) { seat < @players.size and @players[seat].user_id == user_id }
  claim (result is none) == @players.all(player => player.user_id != user_id)

  @players.find_where(player => player.user_id == user_id)
}

pub fn Game.host_id(self) -> Text { @players[host_seat].user_id }
