// What's asked of computers, on top of every rule that binds a person.
part of rules

pub fn is_computer(game: Game, id: Str) -> Bool {
  game.players.any(player => player.user_id == id and not player.is_person())
}

// Nor does anyone become a computer, stop being one or change its name.
pub fn lets_only_the_host_add_computers(was: Game, now: Game, user_id: Str) -> Bool {
  now.players.all(player => match was.seat_of(player.user_id) {
    some(seat) => player.computer == was.players[seat].computer
    none => player.is_person() or user_id == was.host_id()
  })
}

// Nobody could back a lone host's word, so it could only hold the game up.
pub fn disputes_only_among_people(was: Game, now: Game) -> Bool {
  word = disputed_word(now) else return true
  disputed_word(was) == word or any seat in 1..now.players.size { now.players[seat].is_person() }
}

// So it never skips anyone, lets a word lapse, puts one forward or has a say on one.
pub fn keeps_a_computer_to_its_turn(was: Game, now: Game, user_id: Str, time: Moment) -> Bool {
  if not is_computer(was, user_id) or now == was { return true }
  :playing(turn) = was.phase else return false
  was.seat_of(user_id) == turn.seat
    and time - turn.began >= 2s
    and dispute_in(now) is none
    and new_remarks(was, now).all(remark => remark.event is :guessed(_) | :passed)
}
