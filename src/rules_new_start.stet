// What has to go with a new starting word.
part of rules

pub fn lets_only_the_host_change_the_start(was: Game, became: Game, user_id: Str) -> Bool {
  became.start == was.start
    or (user_id == was.host_id() and was.phase is :lobby and became.phase is :lobby)
}

pub fn keeps_its_seats_for_a_new_start(was: Game, became: Game) -> Bool {
  became.start == was.start or player_ids(became) == player_ids(was)
}

// Clearing only those that clash with it would tell the host their letters.
pub fn clears_all_for_a_new_start(was: Game, became: Game) -> Bool {
  became.start == was.start
    or became.players.all(player => not (player.is_person() and player.is_ready))
}
