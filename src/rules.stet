// What `State.rules` asks of each change to a game. `was` and `became` are the game before and
// after it, `user_id` is who made it, and `now` is when. These work out their answers afresh, so
// don't merge one with the change that it judges. Each subject has a part, and this file has what
// several of them share.
part rules_computers
part rules_disputes
part rules_endings
part rules_guesses
part rules_lobby
part rules_new_start
part rules_truth
part rules_turns

import ../share/ladder { Rung }
import ../share/word_list
import ../share/words { Word }
import ./game {
  Computer, Dispute, Game, Remark, Seat, Turn, follows, has_no_way_among, has_no_way_on,
}

pub fn keeps_its_past(was: Game, became: Game) -> Bool {
  if was.phase is :over(_) { return became == was }
  was.rungs.size <= became.rungs.size
    and became.rungs[..was.rungs.size] == was.rungs
    and was.remarks.size <= became.remarks.size
    and became.remarks[..was.remarks.size] == was.remarks
    and every seat, player in was.players {
      not player.has_bowed_out or became.players.get(seat)?.has_bowed_out == true
    }
}

fn player_ids(game: Game) -> List<Text> { game.players.map(player => player.user_id) }

fn new_rungs(was: Game, became: Game) -> [Rung] {
  became.rungs[min(was.rungs.size, became.rungs.size)..]
}

fn new_remarks(was: Game, became: Game) -> [Remark] {
  became.remarks[min(was.remarks.size, became.remarks.size)..]
}

// The turn that this change ended with no word played, by a pass, a skip or bowing out.
fn lost_turn(was: Game, became: Game) -> Turn? {
  :playing(turn) = was.phase else return none
  is_ended = match became.phase {
    :playing(next) => next.seat != turn.seat
    else => became.phase is :over(:dead_end)
  }

  if is_ended and new_rungs(was, became).is_empty() { turn } else { none }
}

fn has_run_out(game: Game, turn: Turn, now: Moment) -> Bool {
  allowed = match game.pace {
    :quick => 2m
    :relaxed => 24h
  }

  now - turn.began >= allowed
}
