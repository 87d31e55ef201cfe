// What's asked of computers, on top of every rule that binds a person.
part of rules

pub fn is_computer(game: Game, id: Str) -> Bool {
  game.seat_of(id) is some(seat) and not game.players[seat].is_person()
}

fn computers(game: Game) -> List<Computer?> { game.players.map(player => player.computer) }

// Nor does anyone become a computer, stop being one or change its name.
pub fn lets_only_the_host_add_computers(was: Game, became: Game, user_id: Str) -> Bool {
  if player_ids(became) == player_ids(was) { return computers(became) == computers(was) }
  became.players.all(player => {
    was.players.any(it => it.user_id == player.user_id and it.computer == player.computer)
      or (was.seat_of(player.user_id) is none and (player.is_person() or user_id == was.host_id()))
  })
}

// Nobody could back a lone host's word, so it could only hold the game up.
pub fn disputes_only_among_people(was: Game, became: Game) -> Bool {
  word = disputed_word(became) else return true
  disputed_word(was) == word
    or any seat in 1..became.players.size { became.players[seat].is_person() }
}

// So it never skips anyone, lets a word lapse, puts one forward or has a say on one.
pub fn keeps_a_computer_to_its_turn(was: Game, became: Game, user_id: Str, now: Moment) -> Bool {
  :playing(turn) = was.phase else return true
  if not is_computer(was, user_id) { return true }
  was.seat_of(user_id) == turn.seat
    and now - turn.began >= 2s
    and dispute_in(became) is none
    and new_remarks(was, became).all(remark => remark.event is :guessed(_) | :passed)
}
