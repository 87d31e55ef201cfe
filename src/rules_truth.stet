// All that a game tells its players is true.
part of rules

// Each new remark is true, and no turn is lost without one.
pub fn records_what_happened(was: Game, became: Game, user_id: Str) -> Bool {
  remarks = new_remarks(was, became)
  if remarks.is_empty() { return lost_turn(was, became) is none }
  remarks.all(remark => is_true(remark, was, became, user_id))
}

fn is_true(remark: Remark, was: Game, became: Game, user_id: Str) -> Bool {
  earlier = was.players.get(remark.seat) else return false
  player = became.players.get(remark.seat) else return false
  is_own = was.seat_of(user_id) == remark.seat
  has_lost_turn = lost_turn(was, became)?.seat == remark.seat
  remark.after_rungs == was.rungs.size and match remark.event {
    :guessed(guess) => is_own and player.guesses == earlier.guesses + [guess]
    :allowed(_) | :rejected(_) => is_own  // A ruling has a rule of its own.
    :lapsed(_) => was.phase is :playing(turn) and turn.seat == remark.seat  // So has a lapse.
    :passed => is_own and has_lost_turn
    :skipped => not is_own and has_lost_turn
    :bowed_out => is_own and player.has_bowed_out and not earlier.has_bowed_out
  }
}

// `destinations` has one for each seat, once the game has started.
pub fn announces_the_truth(was: Game, became: Game, destinations: [Word]) -> Bool {
  new_rungs(was, became).all(rung => {
    rung.shifts
      == destinations.map(destination => true_shift(was.current_word(), rung.word, destination))
  })
}

// Only one letter has changed, so it's enough to ask whether that one was right or now is.
fn true_shift(from: Word, to: Word, destination: Word) -> ladder.Shift {
  for at in 0..words.word_size {
    if from[at] == to[at] { continue }
    if to[at] == destination[at] { return :warmer }
    if from[at] == destination[at] { return :colder }
  }

  :same
}

// `tried` is the words that this user has guessed.
pub fn judges_guesses_truly(
  became: Game,
  user_id: Str,
  tried: [Word],
  destinations: [Word],
) -> Bool {
  seat = became.seat_of(user_id) else return true
  for index, guess in became.players[seat].guesses {
    (some(word), some(destination)) =
      (tried.get(index), destinations.get(guess.rival)) else return false
    if guess.is_right != (word == destination) { return false }
  }

  true
}

pub fn has_the_right_winners(became: Game, destinations: [Word]) -> Bool {
  if became.phase is :lobby { return true }
  var arrived = List<Seat>()
  for seat, destination in destinations {
    if destination == became.current_word() and not became.players[seat].has_bowed_out {
      arrived.push(seat)
    }
  }

  match became.phase {
    :over(:reached(winners)) => winners == arrived and not arrived.is_empty()
    else => arrived.is_empty()
  }
}
