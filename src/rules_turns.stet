// How play goes on: who moves, in what order, and by what clock.
part of rules

pub fn is_played_in_turn(was: Game, became: Game, user_id: Str) -> Bool {
  added = new_rungs(was, became)
  rung = added.first() else return true
  :playing(turn) = was.phase else return false
  may_play = if turn.dispute is some(dispute) {
    rung.word == dispute.word and user_id == was.host_id()
  } else {
    word_list.is_listed(rung.word) and was.seat_of(user_id) == turn.seat
  }

  added.size == 1 and rung.seat == turn.seat and may_play
}

// A move ends a turn. The next goes to the next seat round the table, apart from those who have
// bowed out, and the host's first comes last.
pub fn takes_turns_in_order(was: Game, became: Game) -> Bool {
  :playing(next) = became.phase else return true
  :playing(turn) = was.phase else return next.seat == 1
  if next.seat == turn.seat { return new_rungs(was, became).is_empty() }
  follows(became.players, turn.seat, next.seat)
}

pub fn takes_no_turn_early(was: Game, became: Game, user_id: Str, now: Moment) -> Bool {
  turn = lost_turn(was, became) else return true
  was.seat_of(user_id) == turn.seat or has_run_out(was, turn, now)
}

// A turn's clock starts with the turn, and starts again only when its word is rejected or lapses.
pub fn keeps_the_clock(was: Game, became: Game, now: Moment) -> Bool {
  :playing(next) = became.phase else return true
  :playing(turn) = was.phase else return next.began == now
  is_restarted = new_remarks(was, became).any(remark => remark.event is :rejected(_) | :lapsed(_))
  next.began == if next.seat != turn.seat or is_restarted { now } else { turn.began }
}

pub fn bows_out_nobody_else(was: Game, became: Game, user_id: Str) -> Bool {
  became.players.all(player => {
    not player.has_bowed_out
      or player.user_id == user_id
      or was.players.any(earlier => earlier.user_id == player.user_id and earlier.has_bowed_out)
  })
}
