// The ways past a dead end or an absent player, so that no game is stuck for good.
part of game

fn Game.is_at_dead_end(self) -> Bool {
  word_list.next_words(@current_word(), ladder.used_words(@start, @rungs)).is_empty()
}

// A free pass would let a player avoid ever helping a rival.
pub fn Game.pass(edit self, seat: Seat, now: Moment) {
  @check_free_to_move(seat)
  if not @is_at_dead_end() {
    fail calls.invalid("There's still a word to play, so you can't pass.")
  }

  @end_turn_unplayed(now)
  @remark(seat, :passed, now)
}

// `slow` is whose turn the asker saw, in case their screen is out of date.
pub fn Game.skip(edit self, asker: Seat, slow: Seat, now: Moment) {
  // Nobody loses a turn while they still have time.
  claim if succeeds {
    old @phase is :playing(lost) and lost.seat == slow and now >= lost.began + @pace.turn_time
  }

  turn = @turn()
  if turn.seat != slow { fail calls.invalid("That turn is already over.") }
  if asker == slow { fail calls.invalid("You can't skip your own turn.") }
  if now < turn.began + @pace.turn_time { fail calls.invalid("They still have time.") }
  @end_turn_unplayed(now)
  @remark(slow, :skipped, now)
}

pub fn Game.bow_out(edit self, seat: Seat, now: Moment) {
  require seat < @players.size

  turn = @turn()
  if @players[seat].has_bowed_out { fail calls.invalid("You've already bowed out.") }
  if @players.count(player => not player.has_bowed_out) <= 2 {
    @phase = :over(:deserted)
  } else if turn.seat == seat {
    @end_turn_unplayed(now)
  }

  @players[seat].has_bowed_out = true
  @remark(seat, :bowed_out, now)
}

pub fn Game.call_off(edit self, now: Moment) {
  _ = @turn()
  @phase = :over(:called_off)
  @updated = now
}

fn Game.end_turn_unplayed(edit self, now: Moment) {
  claim identical(self, Game { ..old self, phase: @phase })

  turn = @turn()
  var next = @turn_after(turn, now)
  if @is_at_dead_end() { next.stuck = turn.stuck + [turn.seat] }

  // The turn has come back round to someone who has already failed to find a word.
  @phase = if next.stuck.has(next.seat) { :over(:dead_end) } else { :playing(next) }
}
