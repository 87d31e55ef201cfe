// The store's rules on a word that isn't in the list.
part of state

fn guard_disputes(before: State, after: State, edit tx: saved_state.Tx) {
  user_id = copy tx.user_id
  now: Moment = tx.now

  own_try =
    all_edits(before, after, (was, became) => rules.is_put_forward_in_turn(was, became, user_id))
  kept_own_try = tx.keeps_rule("only the player whose turn it is can put a word forward", own_try)
  proved require kept_own_try

  is_open = all_edits(before, after, rules.disputes_only_an_open_question)
  kept_open = tx.keeps_rule("a listed word isn't disputed, and nor is a rejected one", is_open)
  proved require kept_open

  stands = all_edits(before, after, rules.plays_no_rejected_word)
  kept_stands = tx.keeps_rule("a word that was rejected is never played", stands)
  proved require kept_stands

  own_say =
    all_edits(before, after, (was, became) => rules.gives_only_own_opinion(was, became, user_id))
  kept_own_say = tx.keeps_rule("a rival gives their own opinion, and nobody else's", own_say)
  proved require kept_own_say

  ruled =
    all_edits(before, after, (was, became) => rules.is_ruled_on_by_the_host(was, became, user_id))
  kept_ruled =
    tx.keeps_rule("only the host rules, and on their own word after a rival's say", ruled)
  proved require kept_ruled

  waits = all_edits(
    before,
    after,
    (was, became) => rules.takes_no_turn_whose_word_waits(was, became, user_id),
  )
  kept_waits = tx.keeps_rule("nobody loses a turn while their word waits for a ruling", waits)
  proved require kept_waits

  lasts = all_edits(
    before,
    after,
    (was, became) => rules.clears_no_dispute_of_another(was, became, user_id),
  )
  kept_lasts = tx.keeps_rule(
    "it takes a ruling to play a disputed word, and that or a lapse to clear another's",
    lasts,
  )
  proved require kept_lasts

  backed = all_edits(before, after, rules.plays_the_hosts_word_only_if_backed)
  kept_backed = tx.keeps_rule("the host's disputed word is played only if it's backed", backed)
  proved require kept_backed

  prompt = all_edits(before, after, (was, became) => rules.is_put_forward_in_time(was, became, now))
  kept_prompt = tx.keeps_rule("a word is put forward only in time, and not after a lapse", prompt)
  proved require kept_prompt

  overdue = all_edits(before, after, (was, became) => rules.lapses_only_when_late(was, became, now))
  kept_overdue = tx.keeps_rule("a word lapses only when time is up, and isn't played", overdue)
  proved require kept_overdue

  remembered = all_edits(before, after, rules.remembers_a_lapse_for_its_turn)
  kept_remembered = tx.keeps_rule("a lapse counts for the rest of its turn alone", remembered)
  proved require kept_remembered
}
