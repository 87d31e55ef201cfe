// The store's rules on computers, which every other rule binds too.
part of state

fn guard_computers(before: State, after: State, edit tx: saved_state.Tx) {
  user_id = copy tx.user_id
  now: Moment = tx.now

  added = all_edits(
    before,
    after,
    (was, became) => rules.lets_only_the_host_add_computers(was, became, user_id),
  )
  kept_added = tx.keeps_rule("only the host adds a computer, and no seat changes its kind", added)
  proved require kept_added

  heard = all_edits(before, after, rules.disputes_only_among_people)
  kept_heard = tx.keeps_rule("no word is put forward if the host is the only person", heard)
  proved require kept_heard

  its_part = all_edits(
    before,
    after,
    (was, became) => rules.keeps_a_computer_to_its_turn(was, became, user_id, now),
  )
  kept_its_part =
    tx.keeps_rule("a computer only guesses, moves or passes, two seconds into its turn", its_part)
  proved require kept_its_part
}
