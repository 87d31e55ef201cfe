// Naming rivals' words.
part of game

pub fn Game.check_guess(self, seat: Seat, rival: Seat) {
  require seat < @players.size
  claim succeeds
    == (@phase is :playing(_)
      and not @players[seat].has_bowed_out
      and @players[seat].guesses.size < 3
      and rival != seat
      and rival < @players.size
      and not @players[seat].guesses.has(Guess { rival, is_right: true }))

  _ = @turn()
  guesses = @players[seat].guesses
  if @players[seat].has_bowed_out { fail calls.invalid("You've bowed out of this game.") }
  if rival == seat or rival >= @players.size { fail calls.invalid("Choose one of your rivals.") }
  if guesses.size >= max_guesses { fail calls.invalid("You've used all your guesses.") }
  if guesses.any(guess => guess.rival == rival and guess.is_right) {
    fail calls.invalid("You've already named their word.")
  }
}

// The word itself isn't kept here, since a right one would tell everyone.
pub fn Game.record_guess(edit self, seat: Seat, guess: Guess, now: Moment) {
  require seat < @players.size
  claim if succeeds {
    @players[seat].guesses == old @players[seat].guesses + [guess]
      and (@phase == :over(:named(seat))) == names_two_rivals(@players[seat].guesses, seat)
  }

  @check_guess(seat, guess.rival)
  @players[seat].guesses.push(guess)
  if @players[seat].guesses.count(made => made.is_right) >= guesses_to_win {
    @phase = :over(:named(seat))
  }

  @remark(seat, :guessed(guess), now)
}
