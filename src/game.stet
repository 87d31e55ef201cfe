// One game, as all of its players may know it. Its secrets are in tables of their own, so nothing
// that's worked out from a Game can give one away. Its parts have the changes that it allows.
part game_disputes
part game_guesses
part game_seats
part game_stalls
part game_turns

import calls
import server/store
import ../share/ladder { Rung }
import ../share/setup { Pace, guesses_to_win, host_seat, max_guesses, max_players, min_players }
import ../share/word_list
import ../share/words { Word }

// A position in a game's list of players.
pub type Seat = Size

pub data Guess { rival: Seat, is_right: Bool }

// There's a name for each seat but the host's.
pub table Computer | label: Str {
  ember            | "Ember"
  flint            | "Flint"
  spark            | "Spark"
  cinder           | "Cinder"
  blaze            | "Blaze"
  ash              | "Ash"
  coal             | "Coal"
}

// A player is ready once they've picked a destination.
pub data Player {
  user_id: Text,  // A computer has an id of its own, which is no account's.
  is_ready: Bool = false,
  has_bowed_out: Bool = false,
  guesses: List<Guess> = [],
  computer: Computer? = none,
}

pub fn Player.is_person(self) -> Bool { @computer is none }

pub data Opinion { seat: Seat, is_in_favor: Bool }

// A word that's waiting for the host's ruling.
pub data Dispute { word: Word, opinions: List<Opinion> = [] }

pub data Turn {
  seat: Seat,
  began: Moment,
  dispute: Dispute? = none,
  stuck: List<Seat> = [],       // who has had a turn at this dead end, if the ladder is at one
  has_had_lapse: Bool = false,  // whether a word got no ruling in time
}

pub type Ending =
  | reached(winners: List<Seat>)
  | named(winner: Seat)
  | dead_end
  | deserted
  | called_off

pub type Phase = lobby | playing(Turn) | over(Ending)

pub type Event =
  | guessed(Guess)
  | allowed(Word)
  | rejected(Word)
  | passed
  | skipped
  | bowed_out
  | lapsed(Word)

// Something other than a move that a player did, once the ladder had `after_rungs` moves.
pub data Remark { seat: Seat, event: Event, after_rungs: Size }

pub type Game {
  pub readonly start: Word,
  pub readonly pace: Pace,
  pub readonly players: List<Player>,
  pub readonly phase: Phase = :lobby,
  pub readonly rungs: List<Rung> = [],
  pub readonly remarks: List<Remark> = [],
  pub readonly rematch_of: Text? = none,  // a game's id
  pub readonly updated: Moment,
  pub readonly barred: List<Text> = [],  // the ids of those whom the host removed from the lobby
  pub readonly previous_start: Word? = none,  // what `start` last was, if the host has changed it
}
  claim 1 <= @players.size <= max_players
  // Every move changes exactly one letter.
  claim every i in 0..@rungs.size {
    differs_in_one_position(if i == 0 { @start } else { @rungs[i - 1].word }, @rungs[i].word)
  }
  // No word comes twice.
  // allow(slow-guard): a Game is only read from the store, and a ladder has dozens of words.
  claim every i in 0..@rungs.size {
    @rungs[i].word != @start and every j in 0..i { @rungs[j].word != @rungs[i].word }
  }
  claim every seat, player in @players { are_fair_guesses(player.guesses, seat) }
  // Nobody has two seats.
  // allow(slow-guard): there are at most eight.
  claim every i, player in @players {
    every j in 0..i { @players[j].user_id != player.user_id }
  }
  // A computer never hosts or bows out, and it's ready at once.
  claim @players[0].is_person()
  claim @players.all(player => player.is_person() or (player.is_ready and not player.has_bowed_out))
  // Nothing happens before the start, which takes three players who have all picked.
  claim if @phase is :lobby {
    @rungs.is_empty()
      and @remarks.is_empty()
      and @players.all(player => player.guesses.is_empty() and not player.has_bowed_out)
  } else {
    @players.size >= 3 and @players.all(player => player.is_ready)
  }
  // A game goes on only while two players are in the race, and nobody has won by guessing.
  claim if @phase is :playing(turn) {
    is_in_the_race(@players, turn.seat)
      and (any seat in 0..@players.size { seat != turn.seat and is_in_the_race(@players, seat) })
      and (every seat, player in @players { not names_two_rivals(player.guesses, seat) })
      and are_stuck_in_a_row(@players, turn)
  }
  // Computers never play on by themselves, and never wait for a ruling.
  claim if @phase is :playing(turn) {
    @players.any(player => player.is_person() and not player.has_bowed_out)
      and (@players[turn.seat].is_person() or turn.dispute is none)
  }
  // A win by guessing takes the words of two different rivals.
  claim if @phase is :over(:named(winner)) {
    is_in_the_race(@players, winner) and names_two_rivals(@players[winner].guesses, winner)
  }

fn is_in_the_race(players: [Player], seat: Seat) -> Bool {
  seat < players.size and not players[seat].has_bowed_out
}

// Everyone who has had a turn since the first player got stuck is stuck too.
fn are_stuck_in_a_row(players: [Player], turn: Turn) -> Bool {
  not turn.stuck.has(turn.seat) and every first in 0..players.size {
    every seat in 0..players.size {
      not (turn.stuck.has(first) and sits_between(first, seat, turn.seat))
        or players[seat].has_bowed_out
        or turn.stuck.has(seat)
    }
  }
}

// Whether `next` is the first seat after `seat` whose player is in the race. Only the claims and
// the rules use this.
pub fn follows(players: [Player], seat: Seat, next: Seat) -> Bool {
  next != seat and is_in_the_race(players, next) and every passed, player in players {
    player.has_bowed_out or not sits_between(seat, passed, next)
  }
}

// Whether you pass `seat` as you go round the table from `first` to `last`.
fn sits_between(first: Seat, seat: Seat, last: Seat) -> Bool {
  if first < last { first < seat < last } else { seat > first or seat < last }
}

// There are at most three, none is at the player's own word, and no word is named twice.
fn are_fair_guesses(guesses: [Guess], seat: Seat) -> Bool {
  guesses.size <= 3 and every i, guess in guesses {
    guess.rival != seat
      and every j in 0..i { not guesses[j].is_right or guesses[j].rival != guess.rival }
  }
}

fn names_two_rivals(guesses: [Guess], seat: Seat) -> Bool {
  guesses.any(a => {
    guesses.any(
      b => a.is_right and b.is_right and a.rival != b.rival and a.rival != seat and b.rival != seat
    )
  })
}

// The claims use this, and not the code's own test, so that one slip can't change both.
fn differs_in_one_position(a: Word, b: Word) -> Bool {
  [a[0] != b[0], a[1] != b[1], a[2] != b[2], a[3] != b[3]].count(differs => differs) == 1
}

pub Game is store.Row

pub fn Game.new(host_id: Str, start: Word, pace: Pace, now: Moment) -> Game {
  Game { start, pace, players: [Player { user_id: host_id }], updated: now }
}

pub fn Game.seat_of(self, user_id: Str) -> Seat? {
  claim if result is some(seat) { seat < @players.size and @players[seat].user_id == user_id }
  claim (result is none) == @players.all(player => player.user_id != user_id)

  @players.find_where(player => player.user_id == user_id)
}

pub fn Game.host_id(self) -> Text { @players[host_seat].user_id }

fn Game.remark(edit self, seat: Seat, event: Event, now: Moment) {
  proved require @phase is not :lobby

  @remarks.push(Remark { seat, event, after_rungs: @rungs.size })
  @updated = now
}

pub fn Game.winners(self) -> List<Seat> {
  match @phase {
    :over(:reached(winners)) => winners
    :over(:named(winner)) => [winner]
    else => []
  }
}
