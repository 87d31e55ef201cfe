// The store's rules on what a game tells its players, all of which has to be true.
part of state

fn guard_truth(before: State, after: State, edit tx: saved_state.Tx) {
  user_id = copy tx.user_id

  recorded =
    all_edits(before, after, (was, became) => rules.records_what_happened(was, became, user_id))
  kept_recorded = tx.keeps_rule("the record of a game says what happened", recorded)
  proved require kept_recorded

  is_fair = after.games.all_changes(before.games, (game_id, old_game, new_game) => {
    (some(was), some(became)) = (old_game, new_game) else return true
    destinations = became.players.filter_map(player => {
      stored = try after.destinations.get((game_id, player.user_id))
      stored.read(private_rows.read_as(player.user_id))?.word
    })

    own_row = after.guessed_words.get((game_id, tx.user_id))
    tried = own_row?.read(private_rows.read_as(tx.user_id))?.words else []
    rules.announces_the_truth(was, became, destinations)
      and rules.judges_guesses_truly(became, tx.user_id, tried, destinations)
      and rules.has_the_right_winners(became, destinations)
  })

  tx.guard_rule("every announcement is true, and so is every win", is_fair)
}
