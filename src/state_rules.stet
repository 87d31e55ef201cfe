// The rules that go through a change's rows, and that don't look inside a secret.
part of state

// Whether `holds` is true of each game that was edited, given it as it was and as it is.
fn all_edits(before: State, after: State, holds: fn(Game, Game) -> Bool) -> Bool {
  after.games.all_changes(before.games, (_, old_game, new_game) => {
    (some(was), some(became)) = (old_game, new_game) else return true
    holds(was, became)
  })
}

fn adds_or_removes_only_own_lobbies(before: State, after: State, user_id: Str) -> Bool {
  after.games.all_changes(before.games, (_, old_game, new_game) => {
    match (old_game, new_game) {
      (none, some(game)) | (some(game), none) => game.phase is :lobby and game.host_id() == user_id
      else => true
    }
  })
}

fn seats_no_stranger(before: State, after: State) -> Bool {
  after.games.all_changes(before.games, (_, old_game, new_game) => {
    (none, some(lobby)) = (old_game, new_game) else return true
    earlier_id = lobby.rematch_of else return lobby.players.size == 1
    earlier = before.games.get(earlier_id) else return false
    earlier.phase is :over(_) and lobby.players.all(player => {
      earlier.players.any(it => it.user_id == player.user_id and it.computer == player.computer)
    })
  })
}

fn opens_with_nobody_barred(before: State, after: State) -> Bool {
  after.games.all_changes(before.games, (_, old_game, new_game) => {
    (none, some(lobby)) = (old_game, new_game) else return true
    lobby.barred.is_empty()
  })
}

fn has_new_start(before: State, after: State, game_id: Str) -> Bool {
  before.games.get(game_id) is some(was)
    and after.games.get(game_id) is some(became)
    and became.start != was.start
}

// A computer gets its destination along with its seat, and another only with a new starting word.
fn picks_only_own_destination(before: State, after: State, user_id: Str) -> Bool {
  after.destinations.all_changes(before.destinations, ((game_id, owner_id), _, row) => {
    stored = row else return true
    is_computer = after.games.get(game_id) is some(game) and rules.is_computer(game, owner_id)
    was_seated = before.games.get(game_id)?.seat_of(owner_id) is not none
    may_draw = not was_seated or has_new_start(before, after, game_id)
    stored.owner == owner_id and if is_computer { may_draw } else { owner_id == user_id }
  })
}

// The host removes another's only along with their seat, or with a new starting word.
fn removes_only_own_destination(before: State, after: State, user_id: Str) -> Bool {
  after.destinations.all_changes(before.destinations, ((game_id, owner_id), _, row) => {
    if row is not none or owner_id == user_id { return true }
    game = before.games.get(game_id) else return false
    is_unseated = after.games.get(game_id)?.seat_of(owner_id) is none
    game.host_id() == user_id and (is_unseated or has_new_start(before, after, game_id))
  })
}

// A rematch's lobby opens with its computers' destinations.
fn changes_destinations_only_in_lobbies(before: State, after: State) -> Bool {
  after.destinations.all_changes(before.destinations, ((game_id, _), _, _) => {
    match before.games.get(game_id) {
      some(game) => game.phase is :lobby
      none => after.games.get(game_id)?.phase is some(:lobby)
    }
  })
}

fn saves_only_own_guessed_words(before: State, after: State, user_id: Str) -> Bool {
  after.guessed_words.all_changes(before.guessed_words, ((_, owner_id), _, row) => {
    owner_id == user_id and row?.owner == owner_id
  })
}

// Whether this person has a destination of their own saved for the game if they're one of its ready
// players, and none if they aren't.
fn readiness_agrees(current: State, game_id: Str, user_id: Str) -> Bool {
  is_ready = current.games.get(game_id) is some(game)
    and game.players.any(player => player.user_id == user_id and player.is_ready)
  match current.destinations.get((game_id, user_id)) {
    some(stored) => is_ready and stored.owner == user_id
    none => not is_ready
  }
}

// Whether it still agrees for everyone whose game or destination has changed. A start's `before` is
// empty, so there this tests everyone.
fn keeps_readiness(before: State, after: State) -> Bool {
  after.games.all_changes(before.games, (game_id, old_game, new_game) => {
    (old_game?.players else []).all(it => still_agrees(before, after, game_id, it.user_id))
      and (new_game?.players else []).all(it => still_agrees(before, after, game_id, it.user_id))
  })
    and after.destinations.all_changes(before.destinations, ((game_id, user_id), _, _) => {
      still_agrees(before, after, game_id, user_id)
    })
}

fn still_agrees(before: State, after: State, game_id: Str, user_id: Str) -> Bool {
  readiness_agrees(after, game_id, user_id) or not readiness_agrees(before, game_id, user_id)
}

spec fn State.is_valid(self) -> Bool {
  every game_id: Text {
    every user_id: Text { readiness_agrees(self, game_id, user_id) }
  }
}

pub proof fn new_state_is_valid() { claim State {}.is_valid() }

// So the referee always finds the words that it needs.
pub proof fn every_player_has_a_destination(current: State, game_id: Text) {
  require current.is_valid()
  claim if current.games.row(game_id) is some(game) and game.phase is not :lobby {
    every player in game.players {
      current.destinations.row((game_id, player.user_id))?.owner == player.user_id
    }
  }
}
