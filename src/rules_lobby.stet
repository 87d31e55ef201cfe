// Who may set a game up, and who may sit in it.
part of rules

pub fn is_made_by_a_player(was: Game, became: Game, user_id: Str) -> Bool {
  was.seat_of(user_id) is not none or player_ids(became) == player_ids(was) + [user_id]
}

pub fn is_run_by_its_host(was: Game, became: Game, user_id: Str) -> Bool {
  is_started = was.phase is :lobby and became.phase is not :lobby
  removes_another = player_ids(was).any(id => id != user_id and became.seat_of(id) is none)
  is_called_off = was.phase is :playing(_) and became.phase is :over(:called_off)
  user_id == was.host_id() or not (is_started or removes_another or is_called_off)
}

pub fn keeps_its_setup(was: Game, became: Game) -> Bool {
  became.pace == was.pace
    and became.host_id() == was.host_id()
    and became.rematch_of == was.rematch_of
}

pub fn stays_closed(was: Game, became: Game) -> Bool {
  was.phase is :lobby or (became.phase is not :lobby and player_ids(became) == player_ids(was))
}

// You seat only yourself or a computer, and at the end, so the turns go in the order of joining.
pub fn seats_in_order_of_joining(was: Game, became: Game, user_id: Str) -> Bool {
  (earlier, ids) = (player_ids(was), player_ids(became))
  ids == earlier
    or ids == earlier + [user_id]
    or (became.players.last() is some(last)
      and not last.is_person()
      and ids == earlier + [last.user_id])
    or any gone in 0..earlier.size { ids == earlier[..gone] + earlier[gone + 1..] }
}

// Just the people who lose their seat at another's hand are barred, and for good.
pub fn bars_whoever_is_removed(was: Game, became: Game, user_id: Str) -> Bool {
  removed = player_ids(was)
    .filter(id => id != user_id and became.seat_of(id) is none and not is_computer(was, id))
  removed.all(id => became.barred.has(id))
    and was.barred.all(id => became.barred.has(id))
    and became.barred.all(id => was.barred.has(id) or removed.has(id))
}

pub fn seats_nobody_who_is_barred(was: Game, became: Game) -> Bool {
  player_ids(became).all(id => was.seat_of(id) is not none or not was.barred.has(id))
}
