// Who may take each step of a dispute.
part of rules

fn dispute_in(game: Game) -> Dispute? {
  if game.phase is :playing(turn) { turn.dispute } else { none }
}

fn disputed_word(game: Game) -> Word? { dispute_in(game)?.word }

// A dispute belongs to one turn, so it isn't handed on to the next.
pub fn is_put_forward_in_turn(was: Game, became: Game, user_id: Str) -> Bool {
  word = disputed_word(became) else return true
  (:playing(turn), :playing(next)) = (was.phase, became.phase) else return false
  next.seat == turn.seat and (disputed_word(was) == word or was.seat_of(user_id) == turn.seat)
}

pub fn disputes_only_an_open_question(was: Game, became: Game) -> Bool {
  word = disputed_word(became) else return true
  disputed_word(was) == word
    or not (word_list.is_listed(word)
      or became.remarks.any(remark => remark.event == :rejected(word)))
}

// The ruling stands even if the word has been added to the list since.
pub fn plays_no_rejected_word(was: Game, became: Game) -> Bool {
  new_rungs(was, became)
    .all(rung => was.remarks.all(remark => remark.event != :rejected(rung.word)))
}

// Only a rival other than the host has a say, and a new dispute starts with none.
pub fn gives_only_own_opinion(was: Game, became: Game, user_id: Str) -> Bool {
  :playing(turn) = became.phase else return true
  dispute = turn.dispute else return true
  earlier = dispute_in(was) else return dispute.opinions.is_empty()
  if earlier.word != dispute.word { return dispute.opinions.is_empty() }
  own = was.seat_of(user_id)
  has_a_say = own != turn.seat and user_id != was.host_id()
  dispute.opinions.all(it => earlier.opinions.has(it) or (has_a_say and own == it.seat))
    and earlier.opinions.all(it => dispute.opinions.has(it) or own == it.seat)
}

// An allowed word is played, and a rejected one leaves its player the turn.
pub fn is_ruled_on_by_the_host(was: Game, became: Game, user_id: Str) -> Bool {
  new_remarks(was, became).all(remark => match remark.event {
    :allowed(word) => may_rule(was, user_id, word) and new_rungs(was, became).first()?.word == word
    :rejected(word) => {
      (:playing(turn), :playing(next)) = (was.phase, became.phase) else return false
      may_rule(was, user_id, word) and next.seat == turn.seat and next.dispute is none
    }
    else => true
  })
}

fn may_rule(game: Game, user_id: Str, word: Word) -> Bool {
  :playing(turn) = game.phase else return false
  dispute = turn.dispute else return false
  is_own_word = game.seat_of(user_id) == turn.seat
  user_id == game.host_id()
    and dispute.word == word
    and not (is_own_word and dispute.opinions.is_empty())
}

// This goes by the ladder, so it holds however the word got there.
pub fn plays_the_hosts_word_only_if_backed(was: Game, became: Game) -> Bool {
  :playing(turn) = was.phase else return true
  dispute = turn.dispute else return true
  turn.seat != 0 or new_rungs(was, became).is_empty() or dispute.opinions.any(it => it.is_in_favor)
}

// The wait isn't its player's doing, so only they can give the turn up, by bowing out.
pub fn takes_no_turn_whose_word_waits(was: Game, became: Game, user_id: Str) -> Bool {
  turn = lost_turn(was, became) else return true
  turn.dispute is none
    or (was.seat_of(user_id) == turn.seat and became.players.get(turn.seat)?.has_bowed_out == true)
}

// A word that's waiting shields its turn, so a player could stall with one that's late, or with
// another after each lapse.
pub fn is_put_forward_in_time(was: Game, became: Game, now: Moment) -> Bool {
  word = disputed_word(became) else return true
  :playing(turn) = was.phase else return false
  disputed_word(was) == word or not (has_run_out(was, turn, now) or turn.has_had_lapse)
}

// A lapse plays nothing, so it gives no clue, and it leaves its player the turn.
pub fn lapses_only_when_late(was: Game, became: Game, now: Moment) -> Bool {
  new_remarks(was, became).all(remark => {
    :lapsed(word) = remark.event else return true
    (:playing(turn), :playing(next)) = (was.phase, became.phase) else return false
    disputed_word(was) == word
      and has_run_out(was, turn, now)
      and new_rungs(was, became).is_empty()
      and next.seat == turn.seat
      and next.dispute is none
  })
}

pub fn remembers_a_lapse_for_its_turn(was: Game, became: Game) -> Bool {
  :playing(next) = became.phase else return true
  is_remembered = was.phase is :playing(turn) and turn.seat == next.seat and turn.has_had_lapse
  next.has_had_lapse
    == (is_remembered or new_remarks(was, became).any(remark => remark.event is :lapsed(_)))
}

// A dispute lasts until there's a ruling or a lapse, its player takes it back or bows out, or the
// game is over.
pub fn clears_no_dispute_of_another(was: Game, became: Game, user_id: Str) -> Bool {
  :playing(turn) = was.phase else return true
  word = disputed_word(was) else return true
  remarks = new_remarks(was, became)
  if not new_rungs(was, became).is_empty() { return remarks.any(it => it.event == :allowed(word)) }
  disputed_word(became) == word
    or remarks.any(it => it.event == :rejected(word) or it.event == :lapsed(word))
    or was.seat_of(user_id) == turn.seat
    or became.phase is :over(_)
}
