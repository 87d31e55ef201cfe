// What `State.rules` asks of each change to a game. `was` and `now` are the game before and after
// it, and `user_id` is who made it. These don't share code with the changes that they judge.
import ./game { Game }

pub fn player_ids(game: Game) -> List<Text> { game.players.map(player => player.user_id) }

pub fn is_made_by_a_player(was: Game, now: Game, user_id: Str) -> Bool {
  was.seat_of(user_id) is not none or player_ids(now) == player_ids(was) + [user_id]
}

pub fn keeps_its_setup(was: Game, now: Game) -> Bool {
  now.start == was.start and now.host_id() == was.host_id()
}

pub fn stays_closed(was: Game, now: Game) -> Bool {
  was.phase is :lobby or (now.phase is not :lobby and player_ids(now) == player_ids(was))
}

pub fn is_run_by_its_host(was: Game, now: Game, user_id: Str) -> Bool {
  is_started = was.phase is :lobby and now.phase is not :lobby
  removes_another = player_ids(was).any(id => id != user_id and now.seat_of(id) is none)
  user_id == was.host_id() or not (is_started or removes_another)
}
