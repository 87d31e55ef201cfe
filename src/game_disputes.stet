// A word that isn't in the list waits for the host. None of this is given a destination, so none of
// it can give a clue.
part of game

// A word that's waiting keeps its turn from being skipped, so these limits stop a player stalling.
pub fn Game.open_dispute(edit self, word: Word, now: Moment) {
  turn = @turn()
  if not @players[turn.seat].is_person() { panic("a computer plays only listed words") }
  @check_next_word(word)
  is_host_alone = every seat, player in @players { seat == host_seat or not player.is_person() }
  if is_host_alone {
    fail calls.invalid("{word} isn't in our list, and there's no other person here to back it.")
  }

  if turn.has_had_lapse {
    fail calls.invalid("{word} isn't in our list, and you've already had a word lapse this turn.")
  }

  if @is_late(turn, now) {
    fail calls.invalid(
      "{word} isn't in our list, and your time is up, so it's too late for a ruling."
    )
  }

  @phase = :playing(Turn { ..turn, dispute: Dispute { word } })
  @updated = now
}

// A ruling stands even if its word has been added to the list since.
fn Game.has_rejected(self, word: Word) -> Bool {
  @remarks.any(remark => remark.event == :rejected(word))
}

// Each step names the word that it's about, in case its player has since tried another.
fn Game.dispute_over(self, word: Str) -> Dispute {
  if @turn().dispute is some(dispute) and dispute.word == word { return dispute }
  fail calls.invalid("That word is no longer waiting for a ruling.")
}

// A second opinion replaces that player's first.
pub fn Game.give_opinion(edit self, word: Str, opinion: Opinion, now: Moment) {
  turn = @turn()
  var dispute = @dispute_over(word)
  if opinion.seat == turn.seat { fail calls.invalid("That's for your rivals to say.") }
  if opinion.seat == host_seat {
    fail calls.invalid("You're the host, so rule on it instead.")
  }

  dispute.opinions.retain(earlier => earlier.seat != opinion.seat)
  dispute.opinions.push(opinion)
  @phase = :playing(Turn { ..turn, dispute })
  @updated = now
}

pub fn Game.take_back(edit self, seat: Seat, word: Str, now: Moment) {
  _ = @dispute_over(word)
  @check_turn(seat)
  @phase = :playing(Turn { ..@turn(), dispute: none })
  @updated = now
}

fn Game.dispute_to_rule_on(self, word: Str) -> Dispute {
  dispute = @dispute_over(word)
  if @turn().seat == host_seat and dispute.opinions.is_empty() {
    fail calls.invalid("It's your own word, so wait until a rival has had their say.")
  }

  dispute
}

// Records the ruling, and returns the word, which is then to be played.
pub fn Game.allow(edit self, word: Str, now: Moment) -> Word {
  dispute = @dispute_to_rule_on(word)
  if @turn().seat == host_seat and not dispute.opinions.any(opinion => opinion.is_in_favor) {
    fail calls.invalid("It's your own word, so you can allow it only while a rival backs it.")
  }

  @remark(host_seat, :allowed(dispute.word), now)
  dispute.word
}

// Its player may have been waiting for most of their turn, so their clock starts again.
pub fn Game.reject(edit self, word: Str, now: Moment) {
  dispute = @dispute_to_rule_on(word)
  @phase = :playing(Turn { ..@turn(), began: now, dispute: none })
  @remark(host_seat, :rejected(dispute.word), now)
}

// Any player may do this, so that an absent host can't stop a game. It isn't a ruling, so the word
// may be tried in a later turn.
pub fn Game.let_lapse(edit self, word: Str, now: Moment) {
  claim succeeds
    == (old @phase is :playing(waiting)
      and waiting.dispute?.word == word
      and now >= waiting.began + @pace.turn_time)

  turn = @turn()
  dispute = @dispute_over(word)
  if not @is_late(turn, now) { fail calls.invalid("There's still time for a ruling.") }
  @phase = :playing(Turn { ..turn, began: now, dispute: none, has_had_lapse: true })
  @remark(turn.seat, :lapsed(dispute.word), now)
}
