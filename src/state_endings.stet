// The store's rules on dead ends, and on how a game ends.
part of state

fn guard_endings(before: State, after: State, edit tx: saved_state.Tx) {
  user_id = copy tx.user_id

  caused =
    all_edits(before, after, (was, became) => rules.ends_only_for_cause(was, became, user_id))
  kept_caused = tx.keeps_rule("a game ends only for one of its five causes", caused)
  proved require kept_caused

  stuck = all_edits(before, after, rules.counts_only_the_stuck)
  kept_stuck = tx.keeps_rule("you're stuck only once you've lost a turn at a dead end", stuck)
  proved require kept_stuck

  no_free_pass =
    all_edits(before, after, (was, became) => rules.passes_only_at_a_dead_end(was, became, user_id))
  kept_no_free_pass = tx.keeps_rule("you can pass only at a dead end", no_free_pass)
  proved require kept_no_free_pass
}
