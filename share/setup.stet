// The limits of a game, and the choices that its host has.

// Everyone needs two rivals to name.
pub const min_players = 3
pub const max_players = 8

pub const max_guesses = 3
pub const guesses_to_win = 2

// Seats count from 0, in the order that people joined.
pub const host_seat = 0

// How long a player has before a rival may skip their turn.
pub table Pace | turn_time: Duration | label: Str {
  quick        | 2m                  | "Two minutes a turn"
  relaxed      | 24h                 | "A day a turn"
}
