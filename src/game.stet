// One game, as all of its players may know it.
import ../share/setup { Pace }
import ../share/words { Word }

pub data Player { user_id: Text }

// A player's position in `players` is their seat. The host has the first.
pub data Game { start: Word, pace: Pace, players: List<Player>, updated: Moment }

pub const host_seat = 0

pub fn Game.new(host_id: Str, start: Word, pace: Pace, now: Moment) -> Game {
  Game { start, pace, players: [Player { user_id: host_id }], updated: now }
}

pub fn Game.seat_of(self, user_id: Str) -> Size? {
  @players.find_where(player => player.user_id == user_id)
}

pub fn Game.is_hosted_by(self, user_id: Str) -> Bool { @players.get(host_seat)?.user_id == user_id }
