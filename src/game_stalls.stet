// The ways past a dead end or an absent player, so that no game is stuck for good.
part of game

// Whether every listed word that's one change away is on the ladder, or has been rejected. Most
// proofs get lost in the word list if they look inside this.
pub spec fn has_no_way_on(start: Word, rungs: [Rung], remarks: [Remark]) -> Bool {
  opaque

  has_no_way_among(word_list.common_words, start, rungs, remarks)
}

// Only the claims and the rules use this.
pub fn has_no_way_among(listed: [Word], start: Word, rungs: [Rung], remarks: [Remark]) -> Bool {
  last = rungs.last()?.word else start
  listed.all(word => {
    not differs_in_one_position(last, word)
      or word == start
      or rungs.any(rung => rung.word == word)
      or remarks.any(remark => remark.event == :rejected(word))
  })
}

// The listed words that could be played next.
pub fn Game.ways_on(self) -> List<Word> {
  claim every word: Word {
    result.has(word) == (word_list.is_listed(word) and @may_follow(word))
  }

  claim result.is_empty() == has_no_way_on(@start, @rungs, @remarks)

  used = ladder.used_words(@start, @rungs)
  unused = word_list.next_words(@current_word(), used)
  prove every word: Word {
    words.is_one_change(@current_word(), word) == differs_in_one_position(@current_word(), word)
  }

  prove every word: Word {
    @may_follow(word)
      == (words.is_one_change(@current_word(), word)
        and not used.has(word)
        and not @has_rejected(word))
  }

  open = unused.filter(word => not @has_rejected(word))
  proof is_empty_if_none_may_follow(self, word_list.common_words, open)
  open
}

proof fn is_empty_if_none_may_follow(game: Game, listed: [Word], open: [Word]) {
  require every word: Word {
    open.has(word) == (listed.has(word) and game.may_follow(word))
  }

  claim open.is_empty() == has_no_way_among(listed, game.start, game.rungs, game.remarks)

  prove (game.rungs.last()?.word else game.start) == game.current_word()
  prove open.is_empty() or open.has(open[0])
}

fn Game.is_at_dead_end(self) -> Bool {
  claim result == has_no_way_on(@start, @rungs, @remarks)

  @ways_on().is_empty()
}

// A free pass would let a player avoid ever helping a rival.
pub fn Game.pass(edit self, seat: Seat, from: Str, now: Moment) {
  claim succeeds
    == (old @phase is :playing(turn)
      and turn.seat == seat
      and turn.dispute is none
      and from == @current_word()
      and has_no_way_on(@start, @rungs, old @remarks))

  @check_free_to_move(seat, from)
  if not @is_at_dead_end() {
    fail calls.invalid("There's still a word to play, so you can't pass.")
  }

  @end_turn_unplayed(now)
  @remark(seat, :passed, now)
}

// `slow` is whose turn the asker saw, in case their screen is out of date.
pub fn Game.skip(edit self, asker: Seat, slow: Seat, now: Moment) {
  // Nobody loses a turn while they still have time, or while their word waits for a ruling.
  claim succeeds
    == (old @phase is :playing(lost)
      and lost.seat == slow
      and asker != slow
      and now >= lost.began + @pace.turn_time
      and lost.dispute is none)

  claim if succeeds {
    @remarks == old @remarks + [Remark { seat: slow, event: :skipped, after_rungs: @rungs.size }]
      and (@phase is :over(:dead_end) or (@phase is :playing(next) and next.seat != slow))
  }

  turn = @turn()
  if turn.seat != slow { fail calls.invalid("That turn is already over.") }
  if asker == slow { fail calls.invalid("You can't skip your own turn.") }
  if not @is_late(turn, now) { fail calls.invalid("They still have time.") }
  if turn.dispute is some(dispute) {
    fail calls.invalid("{dispute.word} is waiting for a ruling.")
  }

  @end_turn_unplayed(now)
  @remark(slow, :skipped, now)
}

// An absent host can't stop a game. Once a turn is late, one rival alone can end it within another
// turn's time, whatever word its player tries meanwhile. Nothing calls this proof.
pub fn a_late_turn_can_be_ended(
  edit game: Game,
  rival: Seat,
  now: Moment,
  next_try: Word,
  tried_at: Moment,
) -> Bool fails nothing {
  claim result

  :playing(turn) = copy game.phase else return true
  turn_time = game.pace.turn_time
  if rival == turn.seat or now < turn.began + turn_time or tried_at < now { return true }
  if turn.dispute is some(dispute) {
    game.let_lapse(dispute.word, now) catch _ { return false }
  }

  game.open_dispute(next_try, tried_at) catch _ {}
  game.skip(rival, turn.seat, now + turn_time) catch _ { return false }
  true
}

pub fn Game.bow_out(edit self, seat: Seat, now: Moment) {
  require seat < @players.size and @players[seat].is_person()
  claim succeeds == (old @phase is :playing(_) and not old @players[seat].has_bowed_out)

  turn = @turn()
  if @players[seat].has_bowed_out { fail calls.invalid("You've already bowed out.") }
  is_last_person = every other, player in @players {
    other == seat or player.has_bowed_out or not player.is_person()
  }

  if is_last_person or @players.count(player => not player.has_bowed_out) <= 2 {
    @phase = :over(:deserted)
  } else if turn.seat == seat {
    @end_turn_unplayed(now)
  }

  @players[seat].has_bowed_out = true
  @remark(seat, :bowed_out, now)
}

pub fn Game.call_off(edit self, now: Moment) {
  _ = @turn()
  @phase = :over(:called_off)
  @updated = now
}

fn Game.end_turn_unplayed(edit self, now: Moment) {
  claim identical(self, Game { ..old self, phase: @phase })

  // If that ends the game, then everyone who is still in the race has had a turn at this dead end.
  claim if succeeds and @phase is :over(ending) {
    ending is :dead_end
      and has_no_way_on(@start, @rungs, @remarks)
      and old @phase is :playing(last)
      and every seat, player in @players {
        player.has_bowed_out or seat == last.seat or last.stuck.has(seat)
      }
  }

  turn = @turn()
  var next = @turn_after(turn, now)
  proof a_full_round_is_everyone(@players, turn, next.seat)
  if @is_at_dead_end() { next.stuck = turn.stuck + [turn.seat] }

  prove if next.stuck.has(next.seat) { @phase is :playing(last) and last.stuck.has(next.seat) }

  // The turn has come back round to someone who has already failed to find a word.
  @phase = if next.stuck.has(next.seat) { :over(:dead_end) } else { :playing(next) }
}

proof fn a_full_round_is_everyone(players: [Player], turn: Turn, next: Seat) {
  require turn.seat < players.size
  require are_stuck_in_a_row(players, turn) and follows(players, turn.seat, next)
  claim if turn.stuck.has(next) {
    every seat, player in players {
      player.has_bowed_out or seat == turn.seat or turn.stuck.has(seat)
    }
  }

  prove every seat in 0..players.size {
    if turn.stuck.has(next) and sits_between(next, seat, turn.seat) {
      players[seat].has_bowed_out or turn.stuck.has(seat)
    }
  }
}
