// The store's rules on opening a game, and on who sits in it.
part of state

fn guard_lobby(before: State, after: State, edit tx: saved_state.Tx) {
  user_id = copy tx.user_id

  own_lobby = adds_or_removes_only_own_lobbies(before, after, user_id)
  kept_own_lobby =
    tx.keeps_rule("only its host opens or deletes a game, and only as a lobby", own_lobby)
  proved require kept_own_lobby

  friends = seats_no_stranger(before, after)
  kept_friends = tx.keeps_rule("a new game seats others only for their rematch", friends)
  proved require kept_friends

  by_players =
    all_edits(before, after, (was, became) => rules.is_made_by_a_player(was, became, user_id))
  kept_by_players = tx.keeps_rule("all that a stranger can do to a game is join it", by_players)
  proved require kept_by_players

  by_host =
    all_edits(before, after, (was, became) => rules.is_run_by_its_host(was, became, user_id))
  kept_by_host =
    tx.keeps_rule("only the host starts a game, calls it off or removes someone", by_host)
  proved require kept_by_host

  setup = all_edits(before, after, rules.keeps_its_setup)
  kept_setup = tx.keeps_rule("the pace and the host never change", setup)
  proved require kept_setup

  closed = all_edits(before, after, rules.stays_closed)
  kept_closed = tx.keeps_rule("once a game has started, nobody joins and it never reopens", closed)
  proved require kept_closed

  seating =
    all_edits(before, after, (was, became) => rules.seats_in_order_of_joining(was, became, user_id))
  kept_seating =
    tx.keeps_rule("you seat only yourself or a computer, and nobody changes places", seating)
  proved require kept_seating

  bars = opens_with_nobody_barred(before, after)
    and all_edits(
      before,
      after,
      (was, became) => rules.bars_whoever_is_removed(was, became, user_id),
    )
  kept_bars = tx.keeps_rule("a lobby bars just those who were removed from it", bars)
  proved require kept_bars

  shut_out = all_edits(before, after, rules.seats_nobody_who_is_barred)
  kept_shut_out = tx.keeps_rule("nobody who is barred gets a seat", shut_out)
  proved require kept_shut_out
}

fn adds_or_removes_only_own_lobbies(before: State, after: State, user_id: Str) -> Bool {
  after.games.all_changes(before.games, (_, old_game, new_game) => {
    match (old_game, new_game) {
      (none, some(game)) | (some(game), none) => game.phase is :lobby and game.host_id() == user_id
      else => true
    }
  })
}

fn seats_no_stranger(before: State, after: State) -> Bool {
  after.games.all_changes(before.games, (_, old_game, new_game) => {
    (none, some(lobby)) = (old_game, new_game) else return true
    earlier_id = lobby.rematch_of else return lobby.players.size == 1
    earlier = before.games.get(earlier_id) else return false
    earlier.phase is :over(_) and lobby.players.all(player => {
      earlier.players.any(it => it.user_id == player.user_id and it.computer == player.computer)
    })
  })
}

fn opens_with_nobody_barred(before: State, after: State) -> Bool {
  after.games.all_changes(before.games, (_, old_game, new_game) => {
    (none, some(lobby)) = (old_game, new_game) else return true
    lobby.barred.is_empty()
  })
}
