// The rules that go through a change's rows, and that don't look inside a secret.
part of state

// Whether `holds` is true of each game that was edited, given it as it was and as it is.
fn all_edits(before: State, after: State, holds: fn(Game, Game) -> Bool) -> Bool {
  after.games.all_changes(before.games, (_, old_game, new_game) => {
    (some(was), some(now)) = (old_game, new_game) else return true
    holds(was, now)
  })
}

fn adds_or_removes_only_own_lobbies(before: State, after: State, user_id: Str) -> Bool {
  after.games.all_changes(before.games, (_, old_game, new_game) => {
    match (old_game, new_game) {
      (none, some(game)) | (some(game), none) => game.phase is :lobby and game.host_id() == user_id
      else => true
    }
  })
}

fn seats_no_stranger(before: State, after: State) -> Bool {
  after.games.all_changes(before.games, (_, old_game, new_game) => {
    (none, some(lobby)) = (old_game, new_game) else return true
    earlier_id = lobby.rematch_of else return lobby.players.size == 1
    earlier = before.games.get(earlier_id) else return false
    lobby.players.all(player => earlier.seat_of(player.user_id) is not none)
  })
}

fn picks_only_own_destination(before: State, after: State, user_id: Str) -> Bool {
  after.destinations.all_changes(before.destinations, ((_, owner_id), _, row) => {
    stored = row else return true
    owner_id == user_id and stored.owner == owner_id
  })
}

fn changes_destinations_only_in_lobbies(before: State, after: State) -> Bool {
  after.destinations.all_changes(before.destinations, ((game_id, _), _, _) => {
    before.games.get(game_id) is some(game) and game.phase is :lobby
  })
}

fn saves_only_own_guessed_words(before: State, after: State, user_id: Str) -> Bool {
  after.guessed_words.all_changes(before.guessed_words, ((_, owner_id), _, row) => {
    owner_id == user_id and row?.owner == owner_id
  })
}
