// The store's rules on changing a lobby's starting word.
part of state

fn guard_new_start(before: State, after: State, edit tx: saved_state.Tx) {
  user_id = copy tx.user_id

  new_start = all_edits(
    before,
    after,
    (was, became) => rules.lets_only_the_host_change_the_start(was, became, user_id),
  )
  kept_new_start =
    tx.keeps_rule("only the host changes the starting word, and only in the lobby", new_start)
  proved require kept_new_start

  same_seats = all_edits(before, after, rules.keeps_its_seats_for_a_new_start)
  kept_same_seats = tx.keeps_rule("a new starting word leaves the seats as they were", same_seats)
  proved require kept_same_seats

  // `guard_destinations` looks only at one that has changed, so this looks from the other side.
  still_cold = after.games.all_changes(before.games, (game_id, old_game, new_game) => {
    (some(was), some(became)) = (old_game, new_game) else return true
    became.start == was.start or became.players.all(player => {
      stored = after.destinations.get((game_id, player.user_id)) else return true
      picked = stored.read(private_rows.read_as(stored.owner)) else return false
      words.warmth(became.start, picked.word) == 0
    })
  })

  // Its proof rests on the invariant that only a player who is ready has a destination.
  tx.guard_rule("a new starting word shares no position with a destination", still_cold)
  if not tx.skips_proof {
    proved require if before.is_valid() { still_cold }
  }

  cleared = all_edits(before, after, rules.clears_all_for_a_new_start)
  kept_cleared = tx.keeps_rule("a new starting word clears every person's destination", cleared)
  proved require kept_cleared
}
