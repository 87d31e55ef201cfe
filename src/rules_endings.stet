// The end of a game reveals every word, so nobody may bring one about without its cause.
part of rules

pub fn ends_only_for_cause(was: Game, became: Game, user_id: Str) -> Bool {
  :over(ending) = became.phase else return true
  :playing(turn) = was.phase else return was.phase is :over(_)
  match ending {
    :reached(winners) => not winners.is_empty() and not new_rungs(was, became).is_empty()
    :named(winner) => was.seat_of(user_id) == winner  // Game's own claim covers the two words.
    :called_off => user_id == was.host_id()
    :deserted => became.players.count(player => not player.has_bowed_out) < 2
      or became.players.all(player => player.has_bowed_out or not player.is_person())
    :dead_end => {
      is_at_a_dead_end(was)
        and new_rungs(was, became).is_empty()
        and every seat, player in became.players {
          player.has_bowed_out or seat == turn.seat or turn.stuck.has(seat)
        }
    }
  }
}

// A player is stuck once they've lost a turn at a dead end, and until the next move.
pub fn counts_only_the_stuck(was: Game, became: Game) -> Bool {
  :playing(next) = became.phase else return true
  :playing(turn) = was.phase else return next.stuck.is_empty()
  if next.seat == turn.seat { return next.stuck == turn.stuck }
  if lost_turn(was, became) is not none and is_at_a_dead_end(was) {
    next.stuck == turn.stuck + [turn.seat]
  } else {
    next.stuck.is_empty()
  }
}

// The only other way to give up your own turn is to bow out.
pub fn passes_only_at_a_dead_end(was: Game, became: Game, user_id: Str) -> Bool {
  turn = lost_turn(was, became) else return true
  was.seat_of(user_id) != turn.seat
    or became.players.get(turn.seat)?.has_bowed_out == true
    or is_at_a_dead_end(was)
}

fn is_at_a_dead_end(game: Game) -> Bool {
  claim result == has_no_way_on(game.start, game.rungs, game.remarks)

  has_no_way_among(word_list.common_words, game.start, game.rungs, game.remarks)
}
