// The store's rules on how play goes on.
part of state

fn guard_turns(before: State, after: State, edit tx: saved_state.Tx) {
  user_id = copy tx.user_id
  now: Moment = tx.now

  in_turn = all_edits(before, after, (was, became) => rules.is_played_in_turn(was, became, user_id))
  kept_in_turn = tx.keeps_rule(
    "only the player whose turn it is can move, and an unlisted word needs the host",
    in_turn,
  )
  proved require kept_in_turn

  in_order = all_edits(before, after, rules.takes_turns_in_order)
  kept_in_order = tx.keeps_rule("turns go round the table in order", in_order)
  proved require kept_in_order

  in_time =
    all_edits(before, after, (was, became) => rules.takes_no_turn_early(was, became, user_id, now))
  kept_in_time = tx.keeps_rule("nobody is skipped while they still have time", in_time)
  proved require kept_in_time

  clock = all_edits(before, after, (was, became) => rules.keeps_the_clock(was, became, now))
  kept_clock = tx.keeps_rule("a turn's clock starts with the turn, a rejection or a lapse", clock)
  proved require kept_clock

  willing =
    all_edits(before, after, (was, became) => rules.bows_out_nobody_else(was, became, user_id))
  kept_willing = tx.keeps_rule("only you can bow yourself out", willing)
  proved require kept_willing
}
