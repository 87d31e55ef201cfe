// The store's rules on guesses, and on the words that were guessed.
part of state

fn guard_guesses(before: State, after: State, edit tx: saved_state.Tx) {
  user_id = copy tx.user_id

  own_words = saves_only_own_guessed_words(before, after, user_id)
  kept_own_words = tx.keeps_rule("only you add to the words that you've guessed", own_words)
  proved require kept_own_words

  guesses =
    all_edits(before, after, (was, became) => rules.spends_only_own_guesses(was, became, user_id))
  kept_guesses = tx.keeps_rule("nobody spends someone else's guess, or gets one back", guesses)
  proved require kept_guesses

  out = all_edits(before, after, rules.takes_no_guess_after_bowing_out)
  kept_out = tx.keeps_rule("someone who has bowed out makes no more guesses", out)
  proved require kept_out

  words_kept = after.guessed_words.all_changes(
    before.guessed_words,
    ((game_id, owner_id), old_row, row) => {
      earlier = old_row?.read(private_rows.read_as(owner_id))?.words else []
      tried = row?.read(private_rows.read_as(owner_id))?.words else []
      game = after.games.get(game_id) else return false
      seat = game.seat_of(owner_id) else return false
      tried.size == game.players[seat].guesses.size
        and earlier.size <= tried.size
        and tried[..earlier.size] == earlier
    },
  )

  tx.guard_rule("each guess has one word, which is never rewritten", words_kept)
}

fn saves_only_own_guessed_words(before: State, after: State, user_id: Str) -> Bool {
  after.guessed_words.all_changes(before.guessed_words, ((_, owner_id), _, row) => {
    owner_id == user_id and row?.owner == owner_id
  })
}
