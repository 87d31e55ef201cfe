// The calls that reach the referee, who reads a rival's secrets. Each tells only what it announces.
part of secrecy

// The worlds can be told apart only by a guess that's spent, and is right in just one of them. So a
// refusal never tells, and nor does a near miss. `guesses.make` claims that its verdict is true.
pub fn a_guess_tells_only_right_or_wrong(
  trial: Trial,
  edit tx: Tx,
  seat: Seat,
  guess: Text,
) -> ProofOnly<Bool> fails nothing {
  claim result

  Trial { db, user, game_id, rival } = trial
  if rival.id == user.id { return proof_only(true) }
  (in_one, one) = call_in_world(db, edit tx, rival, rival.one, (world, change) => {
    guesses.make(user, edit world, edit change, game_id, seat, guess)
  })

  (in_other, other) = call_in_world(db, edit tx, rival, rival.other, (world, change) => {
    guesses.make(user, edit world, edit change, game_id, seat, guess)
  })

  prove (in_one is :refused(_)) == (in_other is :refused(_))

  if (in_one, in_other) is (:replied(true), :replied(false)) | (:replied(false), :replied(true)) {
    return proof_only(is_a_guess_spent(db, one, game_id, user))
  }

  prove identical(in_one, in_other)
  prove identical(one.games, other.games)
  prove look_alike(one, other, rival)
  proof_only(identical(in_one, in_other) and look_alike(one, other, rival))
}

fn is_a_guess_spent(before: State, after: State, game_id: Str, user: User) -> Bool {
  was = before.games.get(game_id) else return false
  seat = was.seat_of(user.id) else return false
  after.games.get(game_id)?.players.get(seat)?.guesses.size == was.players[seat].guesses.size + 1
}

pub fn moving(trial: Trial, edit tx: Tx, from: Text, to: Text) -> ProofOnly<Bool> fails nothing {
  claim result

  tells_nothing_unless_played(trial, edit tx, (world, change) => {
    turns.move(trial.user, edit world, edit change, trial.game_id, from, to)
  })
}

pub fn allowing(trial: Trial, edit tx: Tx, word: Text) -> ProofOnly<Bool> fails nothing {
  claim result

  tells_nothing_unless_played(trial, edit tx, (world, change) => {
    disputes.allow(trial.user, edit world, edit change, trial.game_id, word)
  })
}

// The reply is the same in both worlds, and so is all that's saved unless the word joins the
// ladder. So a word that's refused or disputed tells nothing. `referee.play_word` claims all that's
// saved for one that's played.
inline fn tells_nothing_unless_played<E>(
  trial: Trial,
  edit tx: Tx,
  call: fn(edit State, edit Tx) fails E,
) -> ProofOnly<Bool> {
  Trial { db, user, game_id, rival } = trial
  if rival.id == user.id { return proof_only(true) }
  (in_one, one) = call_in_world(db, edit tx, rival, rival.one, call)
  (in_other, other) = call_in_world(db, edit tx, rival, rival.other, call)
  prove (in_one is :refused(_)) == (in_other is :refused(_))
  prove identical(in_one, in_other)
  is_played = one.games.get(game_id)?.rungs.size != db.games.get(game_id)?.rungs.size
  proof_only(identical(in_one, in_other) and (is_played or look_alike(one, other, rival)))
}
