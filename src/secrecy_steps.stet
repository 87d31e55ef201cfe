// The other calls that change a game tell nothing at all. Add a proof here for each new one. They
// take too long as cases of one function.
part of secrecy

inline fn tells_nothing<E>(
  trial: Trial,
  edit tx: Tx,
  call: fn(edit State, edit Tx) fails E,
) -> ProofOnly<Bool> {
  Trial { db, user, rival, .. } = trial
  if rival.id == user.id { return proof_only(true) }
  (in_one, one) = call_in_world(db, edit tx, rival, rival.one, call)
  (in_other, other) = call_in_world(db, edit tx, rival, rival.other, call)
  proof_only(identical(in_one, in_other) and look_alike(one, other, rival))
}

pub fn joining(trial: Trial, edit tx: Tx) -> ProofOnly<Bool> fails nothing {
  claim result

  tells_nothing(trial, edit tx, (world, change) => {
    lobby.join(trial.user, edit world, edit change, trial.game_id)
  })
}

pub fn adding_a_computer(trial: Trial, tx: Tx) -> ProofOnly<Bool> fails nothing {
  claim result

  added = lobby.add_computer(trial.user, trial.game_id) catch _ { return proof_only(false) }
  opening_tells_nothing(
    trial,
    tx,
    (world, change) => added.value.save(trial.user, edit world, edit change),
  )
}

pub fn picking(trial: Trial, edit tx: Tx, word: Text) -> ProofOnly<Bool> fails nothing {
  claim result

  tells_nothing(trial, edit tx, (world, change) => {
    lobby.pick(trial.user, edit world, edit change, trial.game_id, word)
  })
}

pub fn leaving(trial: Trial, edit tx: Tx) -> ProofOnly<Bool> fails nothing {
  claim result

  tells_nothing(trial, edit tx, (world, change) => {
    lobby.leave(trial.user, edit world, edit change, trial.game_id)
  })
}

pub fn removing(trial: Trial, edit tx: Tx, id: Text) -> ProofOnly<Bool> fails nothing {
  claim result

  tells_nothing(trial, edit tx, (world, change) => {
    lobby.remove(trial.user, edit world, edit change, trial.game_id, id)
  })
}

pub fn canceling(trial: Trial, edit tx: Tx) -> ProofOnly<Bool> fails nothing {
  claim result

  tells_nothing(trial, edit tx, (world, _) => {
    lobby.cancel(trial.user, edit world, trial.game_id)
  })
}

pub fn starting(trial: Trial, edit tx: Tx) -> ProofOnly<Bool> fails nothing {
  claim result

  tells_nothing(trial, edit tx, (world, change) => {
    lobby.start(trial.user, edit world, edit change, trial.game_id)
  })
}

pub fn passing(trial: Trial, edit tx: Tx, from: Text) -> ProofOnly<Bool> fails nothing {
  claim result

  tells_nothing(trial, edit tx, (world, change) => {
    turns.pass(trial.user, edit world, edit change, trial.game_id, from)
  })
}

pub fn skipping(trial: Trial, edit tx: Tx, slow: Seat) -> ProofOnly<Bool> fails nothing {
  claim result

  tells_nothing(trial, edit tx, (world, change) => {
    turns.skip(trial.user, edit world, edit change, trial.game_id, slow)
  })
}

pub fn bowing_out(trial: Trial, edit tx: Tx) -> ProofOnly<Bool> fails nothing {
  claim result

  tells_nothing(trial, edit tx, (world, change) => {
    turns.bow_out(trial.user, edit world, edit change, trial.game_id)
  })
}

pub fn calling_off(trial: Trial, edit tx: Tx) -> ProofOnly<Bool> fails nothing {
  claim result

  tells_nothing(trial, edit tx, (world, change) => {
    turns.call_off(trial.user, edit world, edit change, trial.game_id)
  })
}

pub fn opining(trial: Trial, edit tx: Tx, word: Text, is_in_favor: Bool) -> ProofOnly<Bool>
    fails nothing {
  claim result

  tells_nothing(trial, edit tx, (world, change) => {
    disputes.give_opinion(trial.user, edit world, edit change, trial.game_id, word, is_in_favor)
  })
}

pub fn taking_back(trial: Trial, edit tx: Tx, word: Text) -> ProofOnly<Bool> fails nothing {
  claim result

  tells_nothing(trial, edit tx, (world, change) => {
    disputes.take_back(trial.user, edit world, edit change, trial.game_id, word)
  })
}

pub fn rejecting(trial: Trial, edit tx: Tx, word: Text) -> ProofOnly<Bool> fails nothing {
  claim result

  tells_nothing(trial, edit tx, (world, change) => {
    disputes.reject(trial.user, edit world, edit change, trial.game_id, word)
  })
}

pub fn lapsing(trial: Trial, edit tx: Tx, word: Text) -> ProofOnly<Bool> fails nothing {
  claim result

  tells_nothing(trial, edit tx, (world, change) => {
    disputes.let_lapse(trial.user, edit world, edit change, trial.game_id, word)
  })
}

// A new game's or computer's id comes from the transaction, so each world starts with a copy of the
// same one.
inline fn opening_tells_nothing<T, E>(
  trial: Trial,
  tx: Tx,
  call: fn(edit State, edit Tx) -> T fails E,
) -> ProofOnly<Bool> {
  Trial { db, rival, .. } = trial
  var tx_one = copy tx, tx_other = copy tx
  (in_one, one) = call_in_world(db, edit tx_one, rival, rival.one, call)
  (in_other, other) = call_in_world(db, edit tx_other, rival, rival.other, call)
  proof_only(identical(in_one, in_other) and look_alike(one, other, rival))
}

pub fn creating(trial: Trial, tx: Tx, start: Text, pace: Pace) -> ProofOnly<Bool> fails nothing {
  claim result

  opening_tells_nothing(trial, tx, (world, change) => {
    lobby.create(trial.user, edit world, edit change, start, pace)
  })
}

// The rival here may be the host, so what the others see doesn't depend on the host's word either.
pub fn changing_the_start(trial: Trial, tx: Tx, start: Text) -> ProofOnly<Bool> fails nothing {
  claim result

  changed = lobby.change_start(trial.user, trial.game_id, start) catch _ {
    return proof_only(false)
  }

  opening_tells_nothing(trial, tx, (world, change) => {
    changed.value.save(trial.user, edit world, edit change)
  })
}

pub fn rematching(trial: Trial, tx: Tx, start: Text, pace: Pace) -> ProofOnly<Bool> fails nothing {
  claim result

  opened = lobby.rematch(trial.user, trial.game_id, start, pace) catch _ {
    return proof_only(false)
  }

  opening_tells_nothing(trial, tx, (world, change) => {
    opened.value.save(trial.user, edit world, edit change)
  })
}
