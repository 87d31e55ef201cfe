// What `State.rules` asks of each change to a game. `was` and `became` are the game before and
// after it, `user_id` is who made it, and `now` is when. These work out their answers afresh, so
// don't merge one with the change that it judges.
part rules_computers
part rules_disputes
part rules_endings

import ../share/ladder { Rung }
import ../share/word_list
import ../share/words { Word }
import ./game {
  Computer, Dispute, Game, Remark, Seat, Turn, follows, has_no_way_among, has_no_way_on,
}

fn player_ids(game: Game) -> List<Text> { game.players.map(player => player.user_id) }

pub fn is_made_by_a_player(was: Game, became: Game, user_id: Str) -> Bool {
  was.seat_of(user_id) is not none or player_ids(became) == player_ids(was) + [user_id]
}

// You seat only yourself or a computer, and at the end, so the turns go in the order of joining.
pub fn seats_in_order_of_joining(was: Game, became: Game, user_id: Str) -> Bool {
  (earlier, ids) = (player_ids(was), player_ids(became))
  ids == earlier
    or ids == earlier + [user_id]
    or (became.players.last() is some(last)
      and not last.is_person()
      and ids == earlier + [last.user_id])
    or any gone in 0..earlier.size { ids == earlier[..gone] + earlier[gone + 1..] }
}

pub fn keeps_its_setup(was: Game, became: Game) -> Bool {
  became.pace == was.pace and became.host_id() == was.host_id() and became.rematch_of == was.rematch_of
}

pub fn lets_only_the_host_change_the_start(was: Game, became: Game, user_id: Str) -> Bool {
  became.start == was.start
    or (user_id == was.host_id() and was.phase is :lobby and became.phase is :lobby)
}

pub fn keeps_its_seats_for_a_new_start(was: Game, became: Game) -> Bool {
  became.start == was.start or player_ids(became) == player_ids(was)
}

// Clearing only those that clash with it would tell the host their letters.
pub fn clears_all_for_a_new_start(was: Game, became: Game) -> Bool {
  became.start == was.start or became.players.all(player => not (player.is_person() and player.is_ready))
}

pub fn stays_closed(was: Game, became: Game) -> Bool {
  was.phase is :lobby or (became.phase is not :lobby and player_ids(became) == player_ids(was))
}

pub fn is_run_by_its_host(was: Game, became: Game, user_id: Str) -> Bool {
  is_started = was.phase is :lobby and became.phase is not :lobby
  removes_another = player_ids(was).any(id => id != user_id and became.seat_of(id) is none)
  is_called_off = was.phase is :playing(_) and became.phase is :over(:called_off)
  user_id == was.host_id() or not (is_started or removes_another or is_called_off)
}

// Just the people who lose their seat at another's hand are barred, and for good.
pub fn bars_whoever_is_removed(was: Game, became: Game, user_id: Str) -> Bool {
  removed = player_ids(was)
    .filter(id => id != user_id and became.seat_of(id) is none and not is_computer(was, id))
  removed.all(id => became.barred.has(id))
    and was.barred.all(id => became.barred.has(id))
    and became.barred.all(id => was.barred.has(id) or removed.has(id))
}

pub fn seats_nobody_who_is_barred(was: Game, became: Game) -> Bool {
  player_ids(became).all(id => was.seat_of(id) is not none or not was.barred.has(id))
}

pub fn keeps_its_past(was: Game, became: Game) -> Bool {
  if was.phase is :over(_) { return became == was }
  was.rungs.size <= became.rungs.size
    and became.rungs[..was.rungs.size] == was.rungs
    and was.remarks.size <= became.remarks.size
    and became.remarks[..was.remarks.size] == was.remarks
    and every seat, player in was.players {
      not player.has_bowed_out or became.players.get(seat)?.has_bowed_out == true
    }
}

// Each new remark is true, and no turn is lost without one.
pub fn records_what_happened(was: Game, became: Game, user_id: Str) -> Bool {
  remarks = new_remarks(was, became)
  if remarks.is_empty() { return lost_turn(was, became) is none }
  remarks.all(remark => is_true(remark, was, became, user_id))
}

fn is_true(remark: Remark, was: Game, became: Game, user_id: Str) -> Bool {
  earlier = was.players.get(remark.seat) else return false
  player = became.players.get(remark.seat) else return false
  is_own = was.seat_of(user_id) == remark.seat
  has_lost_turn = lost_turn(was, became)?.seat == remark.seat
  remark.after_rungs == was.rungs.size and match remark.event {
    :guessed(guess) => is_own and player.guesses == earlier.guesses + [guess]
    :allowed(_) | :rejected(_) => is_own  // A ruling has a rule of its own.
    :lapsed(_) => was.phase is :playing(turn) and turn.seat == remark.seat  // So has a lapse.
    :passed => is_own and has_lost_turn
    :skipped => not is_own and has_lost_turn
    :bowed_out => is_own and player.has_bowed_out and not earlier.has_bowed_out
  }
}

fn new_rungs(was: Game, became: Game) -> [Rung] { became.rungs[min(was.rungs.size, became.rungs.size)..] }

fn new_remarks(was: Game, became: Game) -> [Remark] {
  became.remarks[min(was.remarks.size, became.remarks.size)..]
}

pub fn is_played_in_turn(was: Game, became: Game, user_id: Str) -> Bool {
  added = new_rungs(was, became)
  rung = added.first() else return true
  :playing(turn) = was.phase else return false
  may_play = if turn.dispute is some(dispute) {
    rung.word == dispute.word and user_id == was.host_id()
  } else {
    word_list.is_listed(rung.word) and was.seat_of(user_id) == turn.seat
  }

  added.size == 1 and rung.seat == turn.seat and may_play
}

// A move ends a turn. The next goes to the next seat round the table, apart from those who have
// bowed out, and the host's first comes last.
pub fn takes_turns_in_order(was: Game, became: Game) -> Bool {
  :playing(next) = became.phase else return true
  :playing(turn) = was.phase else return next.seat == 1
  if next.seat == turn.seat { return new_rungs(was, became).is_empty() }
  follows(became.players, turn.seat, next.seat)
}

// The turn that this change ended with no word played, by a pass, a skip or bowing out.
fn lost_turn(was: Game, became: Game) -> Turn? {
  :playing(turn) = was.phase else return none
  is_ended = match became.phase {
    :playing(next) => next.seat != turn.seat
    else => became.phase is :over(:dead_end)
  }

  if is_ended and new_rungs(was, became).is_empty() { turn } else { none }
}

pub fn takes_no_turn_early(was: Game, became: Game, user_id: Str, now: Moment) -> Bool {
  turn = lost_turn(was, became) else return true
  was.seat_of(user_id) == turn.seat or has_run_out(was, turn, now)
}

fn has_run_out(game: Game, turn: Turn, now: Moment) -> Bool {
  allowed = match game.pace {
    :quick => 2m
    :relaxed => 24h
  }

  now - turn.began >= allowed
}

// A turn's clock starts with the turn, and starts again only when its word is rejected or lapses.
pub fn keeps_the_clock(was: Game, became: Game, now: Moment) -> Bool {
  :playing(next) = became.phase else return true
  :playing(turn) = was.phase else return next.began == now
  is_restarted = new_remarks(was, became).any(remark => remark.event is :rejected(_) | :lapsed(_))
  next.began == if next.seat != turn.seat or is_restarted { now } else { turn.began }
}

pub fn bows_out_nobody_else(was: Game, became: Game, user_id: Str) -> Bool {
  became.players.all(player => {
    not player.has_bowed_out
      or player.user_id == user_id
      or was.players.any(earlier => earlier.user_id == player.user_id and earlier.has_bowed_out)
  })
}

// `destinations` has one for each seat, once the game has started.
pub fn announces_the_truth(was: Game, became: Game, destinations: [Word]) -> Bool {
  new_rungs(was, became).all(rung => {
    rung.shifts
      == destinations.map(destination => true_shift(was.current_word(), rung.word, destination))
  })
}

// Only one letter has changed, so it's enough to ask whether that one was right or now is.
fn true_shift(from: Word, to: Word, destination: Word) -> ladder.Shift {
  for at in 0..words.word_size {
    if from[at] == to[at] { continue }
    if to[at] == destination[at] { return :warmer }
    if from[at] == destination[at] { return :colder }
  }

  :same
}

pub fn has_the_right_winners(became: Game, destinations: [Word]) -> Bool {
  if became.phase is :lobby { return true }
  var arrived = List<Seat>()
  for seat, destination in destinations {
    if destination == became.current_word() and not became.players[seat].has_bowed_out {
      arrived.push(seat)
    }
  }

  match became.phase {
    :over(:reached(winners)) => winners == arrived and not arrived.is_empty()
    else => arrived.is_empty()
  }
}

pub fn spends_only_own_guesses(was: Game, became: Game, user_id: Str) -> Bool {
  if was.phase is :lobby { return became.players.all(player => player.guesses.is_empty()) }
  for seat, player in became.players {
    earlier = was.players.get(seat)?.guesses else return false
    is_kept = earlier.size <= player.guesses.size and player.guesses[..earlier.size] == earlier
    if not is_kept or (player.user_id != user_id and player.guesses.size > earlier.size) {
      return false
    }
  }

  true
}

pub fn takes_no_guess_after_bowing_out(was: Game, became: Game) -> Bool {
  every seat, player in was.players {
    not player.has_bowed_out or became.players.get(seat)?.guesses == player.guesses
  }
}

// `tried` is the words that this user has guessed.
pub fn judges_guesses_truly(became: Game, user_id: Str, tried: [Word], destinations: [Word]) -> Bool {
  seat = became.seat_of(user_id) else return true
  for index, guess in became.players[seat].guesses {
    (some(word), some(destination)) =
      (tried.get(index), destinations.get(guess.rival)) else return false
    if guess.is_right != (word == destination) { return false }
  }

  true
}
