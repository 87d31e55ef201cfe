// The store's rules on destinations, and the invariant that ties them to who is ready.
part of state

fn guard_destinations(before: State, after: State, edit tx: saved_state.Tx) {
  user_id = copy tx.user_id

  own_pick = picks_only_own_destination(before, after, user_id)
  kept_own_pick = tx.keeps_rule(
    "only you choose your destination, and a computer draws just for a new seat or starting word",
    own_pick,
  )
  proved require kept_own_pick

  own_removal = removes_only_own_destination(before, after, user_id)
  kept_own_removal =
    tx.keeps_rule("only a new starting word takes a seated rival's destination away", own_removal)
  proved require kept_own_removal

  locked = changes_destinations_only_in_lobbies(before, after)
  kept_locked = tx.keeps_rule("destinations are locked once the game starts", locked)
  proved require kept_locked

  start_cold = after.destinations.all_changes(before.destinations, ((game_id, _), _, row) => {
    stored = row else return true
    picked = stored.read(private_rows.read_as(stored.owner)) else return false
    after.games.get(game_id) is some(game) and words.warmth(game.start, picked.word) == 0
  })

  kept_cold = tx.keeps_rule("a destination shares no position with the starting word", start_cold)
  proved require kept_cold

  // One that an earlier release saved may be unlisted, so this can't be an invariant.
  listed = after.destinations.all_changes(before.destinations, (_, _, row) => {
    stored = row else return true
    picked = stored.read(private_rows.read_as(stored.owner)) else return false
    word_list.is_listed(picked.word)
  })

  kept_listed = tx.keeps_rule("only a listed word is picked as a destination", listed)
  proved require kept_listed
}

fn has_new_start(before: State, after: State, game_id: Str) -> Bool {
  before.games.get(game_id) is some(was)
    and after.games.get(game_id) is some(became)
    and became.start != was.start
}

// A computer gets its destination along with its seat, and another only with a new starting word.
fn picks_only_own_destination(before: State, after: State, user_id: Str) -> Bool {
  after.destinations.all_changes(before.destinations, ((game_id, owner_id), _, row) => {
    stored = row else return true
    is_computer = after.games.get(game_id) is some(game) and rules.is_computer(game, owner_id)
    was_seated = before.games.get(game_id)?.seat_of(owner_id) is not none
    may_draw = not was_seated or has_new_start(before, after, game_id)
    stored.owner == owner_id and if is_computer { may_draw } else { owner_id == user_id }
  })
}

// The host removes another's only along with their seat, or with a new starting word.
fn removes_only_own_destination(before: State, after: State, user_id: Str) -> Bool {
  after.destinations.all_changes(before.destinations, ((game_id, owner_id), _, row) => {
    if row is not none or owner_id == user_id { return true }
    game = before.games.get(game_id) else return false
    is_unseated = after.games.get(game_id)?.seat_of(owner_id) is none
    game.host_id() == user_id and (is_unseated or has_new_start(before, after, game_id))
  })
}

// A rematch's lobby opens with its computers' destinations.
fn changes_destinations_only_in_lobbies(before: State, after: State) -> Bool {
  after.destinations.all_changes(before.destinations, ((game_id, _), _, _) => {
    match before.games.get(game_id) {
      some(game) => game.phase is :lobby
      none => after.games.get(game_id)?.phase is some(:lobby)
    }
  })
}

// Whether this person has a destination of their own saved for the game if they're one of its ready
// players, and none if they aren't.
fn readiness_agrees(current: State, game_id: Str, user_id: Str) -> Bool {
  is_ready = current.games.get(game_id) is some(game)
    and game.players.any(player => player.user_id == user_id and player.is_ready)
  match current.destinations.get((game_id, user_id)) {
    some(stored) => is_ready and stored.owner == user_id
    none => not is_ready
  }
}

// Whether it still agrees for everyone whose game or destination has changed. A start's `before` is
// empty, so there this tests everyone.
fn keeps_readiness(before: State, after: State) -> Bool {
  after.games.all_changes(before.games, (game_id, old_game, new_game) => {
    (old_game?.players else []).all(it => still_agrees(before, after, game_id, it.user_id))
      and (new_game?.players else []).all(it => still_agrees(before, after, game_id, it.user_id))
  })
    and after.destinations.all_changes(before.destinations, ((game_id, user_id), _, _) => {
      still_agrees(before, after, game_id, user_id)
    })
}

fn still_agrees(before: State, after: State, game_id: Str, user_id: Str) -> Bool {
  readiness_agrees(after, game_id, user_id) or not readiness_agrees(before, game_id, user_id)
}

spec fn State.is_valid(self) -> Bool {
  every game_id: Text {
    every user_id: Text { readiness_agrees(self, game_id, user_id) }
  }
}

pub proof fn new_state_is_valid() { claim State {}.is_valid() }

// So the referee always finds the words that it needs.
pub proof fn every_player_has_a_destination(current: State, game_id: Text) {
  require current.is_valid()
  claim if current.games.row(game_id) is some(game) and game.phase is not :lobby {
    every player in game.players {
      current.destinations.row((game_id, player.user_id))?.owner == player.user_id
    }
  }
}
