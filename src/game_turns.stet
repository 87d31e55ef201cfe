// Taking turns, and climbing the ladder.
part of game

// A computer waits this long, so that people can follow the game.
const thinking_time = 2s

pub fn Game.current_word(self) -> Word { ladder.current_word(@start, @rungs) }

fn Game.turn(self) -> Turn {
  match @phase {
    :lobby => fail calls.invalid("This game hasn't started yet.")
    :playing(turn) => turn
    :over(_) => fail calls.invalid("This game is over.")
  }
}

fn Game.is_late(self, turn: Turn, now: Moment) -> Bool { now >= turn.began + @pace.turn_time }

// When a computer next acts, if it has the turn. A guess leaves it the turn, so each one moves that
// time on, or the store wouldn't know that there's more to do.
pub fn Game.computer_acts_at(self) -> Moment? {
  claim (result is not none)
    == (@phase is :playing(current) and not @players[current.seat].is_person())
  claim if result is some(time) and @phase is :playing(current) {
    current.began + 2s <= time <= current.began + 3s
  }

  :playing(turn) = @phase else return none
  player = @players[turn.seat]
  if player.is_person() { none } else { turn.began + thinking_time + 1ms * player.guesses.size }
}

fn Game.check_turn(self, seat: Seat) {
  claim succeeds == (@phase is :playing(current) and current.seat == seat)

  if @turn().seat != seat { fail calls.invalid("It isn't your turn.") }
}

// `from` is the word that the player was looking at. No word comes twice, so it shows whether their
// screen was out of date.
pub fn Game.check_free_to_move(self, seat: Seat, from: Str) {
  @check_turn(seat)
  if @turn().dispute is some(dispute) {
    fail calls.invalid("{dispute.word} is waiting for a ruling. Take it back first.")
  }

  if from != @current_word() {
    fail calls.invalid("The ladder has moved on to {@current_word()}. Take another look.")
  }
}

pub spec fn Game.may_follow(self, word: Word) -> Bool {
  differs_in_one_position(@current_word(), word)
    and word != @start
    and @rungs.all(rung => rung.word != word)
    and @remarks.all(remark => remark.event != :rejected(word))
}

fn Game.check_next_word(self, word: Word) {
  claim succeeds == @may_follow(word)

  if not words.is_one_change(@current_word(), word) {
    fail calls.invalid("Change exactly one letter of {@current_word()}.")
  }

  if word == @start or @rungs.any(rung => rung.word == word) {
    fail calls.invalid("{word} is already on the ladder.")
  }

  if @has_rejected(word) { fail calls.invalid("The host has already rejected {word}.") }
}

// Plays a word for whoever has the turn. `destinations` has one for each seat.
pub fn Game.climb(edit self, word: Word, destinations: [Word], now: Moment) {
  require destinations.size == @players.size
  claim succeeds == (old @phase is :playing(_) and (old self).may_follow(word))
  claim if succeeds { @is_one_move_on(old self, word, now) }
  claim if succeeds {
    @rungs.size == old @rungs.size + 1 and @current_word() == word
  }

  claim if succeeds {
    every seat, destination in destinations {
      @rungs[old @rungs.size].shifts[seat] == ladder.shift(old @current_word(), word, destination)
    }
  }

  // Everyone whose word this is wins, unless they've bowed out, and nobody else does.
  claim if succeeds {
    every seat, destination in destinations {
      @winners().has(seat) == (destination == word and not @players[seat].has_bowed_out)
    }
  }

  turn = @turn()
  @check_next_word(word)
  from = @current_word()
  shifts = destinations.map(destination => ladder.shift(from, word, destination))
  @rungs.push(Rung { word, seat: turn.seat, shifts })

  winners = @arrivals(word, destinations)
  @phase = if winners.is_empty() {
    :playing(@turn_after(turn, now))
  } else {
    :over(:reached(winners))
  }

  @updated = now
}

// Whether this is `was` after `word`. That leaves open only each seat's shift, and whether it won.
pub spec fn Game.is_one_move_on(self, was: Game, word: Word, now: Moment) -> Bool {
  :playing(turn) = was.phase else return false
  rung = @rungs.last() else return false
  (@start, @pace, @rematch_of, @updated) == (was.start, was.pace, was.rematch_of, now)
    and @previous_start == was.previous_start
    and @players == was.players
    and @barred == was.barred
    and @remarks == was.remarks
    and @rungs == was.rungs + [rung]
    and was.remarks.all(remark => remark.event != :rejected(word))
    and (rung.word, rung.seat, rung.shifts.size) == (word, turn.seat, @players.size)
    and match @phase {
      :playing(next) =>
        next == Turn { seat: next.seat, began: now } and follows(@players, turn.seat, next.seat)
      :over(:reached(seats)) => not seats.is_empty()
        and seats.all(seat => seat < @players.size)
        and every i in 1..seats.size { seats[i - 1] < seats[i] }
      else => false
    }
}

fn Game.arrivals(self, word: Word, destinations: [Word]) -> List<Seat> {
  require destinations.size == @players.size
  claim every i in 1..result.size { result[i - 1] < result[i] }
  claim every seat: Seat {
    result.has(seat)
      == (seat < destinations.size
        and destinations[seat] == word
        and not @players[seat].has_bowed_out)
  }

  var seats = List<Seat>()
  for seat, destination in destinations {
    if destination == word and not @players[seat].has_bowed_out { seats.push(seat) }
  }

  seats
}

fn Game.turn_after(self, turn: Turn, now: Moment) -> Turn {
  proved require @phase is :playing(current) and current.seat == turn.seat
  claim result == Turn { seat: result.seat, began: now }
  claim follows(@players, turn.seat, result.seat)

  for step in 1..@players.size {
    invariant every passed, player in @players {
      if 0 < (passed + @players.size - turn.seat) % @players.size < step { player.has_bowed_out }
    }

    seat = (turn.seat + step) % @players.size
    if not @players[seat].has_bowed_out { return Turn { seat, began: now } }
  }

  panic("a game ends before it's down to one player")
}
