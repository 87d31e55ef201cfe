// The mutations that never reach the referee, and so tell nothing at all. Add a proof here for each
// new one. They take too long as cases of one function.
part of secrecy

// A call may take a new id from its transaction, so each world starts with a copy of the same one.
// The rival may be the caller, as when the host changes the starting word.
inline fn tells_nothing<T, E>(
  trial: Trial,
  tx: Tx,
  call: fn(edit State, edit Tx) -> T fails E,
) -> ProofOnly<Bool> {
  Trial { db, rival, .. } = trial
  var tx_one = copy tx, tx_other = copy tx
  (in_one, one) = call_in_world(db, edit tx_one, rival, rival.one, call)
  (in_other, other) = call_in_world(db, edit tx_other, rival, rival.other, call)
  proof_only(identical(in_one, in_other) and look_alike(one, other, rival))
}

pub fn joining(trial: Trial, tx: Tx) -> ProofOnly<Bool> fails nothing {
  claim result

  tells_nothing(trial, tx, (world, change) => {
    lobby.join(trial.user, edit world, edit change, trial.game_id)
  })
}

pub fn adding_a_computer(trial: Trial, tx: Tx) -> ProofOnly<Bool> fails nothing {
  claim result

  added = lobby.add_computer(trial.user, trial.game_id) catch _ { return proof_only(false) }
  tells_nothing(trial, tx, (world, change) => {
    added.value.save(trial.user, edit world, edit change)
  })
}

pub fn picking(trial: Trial, tx: Tx, word: Text) -> ProofOnly<Bool> fails nothing {
  claim result

  tells_nothing(trial, tx, (world, change) => {
    lobby.pick(trial.user, edit world, edit change, trial.game_id, word)
  })
}

pub fn leaving(trial: Trial, tx: Tx) -> ProofOnly<Bool> fails nothing {
  claim result

  tells_nothing(trial, tx, (world, change) => {
    lobby.leave(trial.user, edit world, edit change, trial.game_id)
  })
}

pub fn removing(trial: Trial, tx: Tx, id: Text) -> ProofOnly<Bool> fails nothing {
  claim result

  tells_nothing(trial, tx, (world, change) => {
    lobby.remove(trial.user, edit world, edit change, trial.game_id, id)
  })
}

pub fn canceling(trial: Trial, tx: Tx) -> ProofOnly<Bool> fails nothing {
  claim result

  tells_nothing(trial, tx, (world, _) => { lobby.cancel(trial.user, edit world, trial.game_id) })
}

pub fn starting(trial: Trial, tx: Tx) -> ProofOnly<Bool> fails nothing {
  claim result

  tells_nothing(trial, tx, (world, change) => {
    lobby.start(trial.user, edit world, edit change, trial.game_id)
  })
}

pub fn passing(trial: Trial, tx: Tx, from: Text) -> ProofOnly<Bool> fails nothing {
  claim result

  tells_nothing(trial, tx, (world, change) => {
    turns.pass(trial.user, edit world, edit change, trial.game_id, from)
  })
}

pub fn skipping(trial: Trial, tx: Tx, slow: Seat) -> ProofOnly<Bool> fails nothing {
  claim result

  tells_nothing(trial, tx, (world, change) => {
    turns.skip(trial.user, edit world, edit change, trial.game_id, slow)
  })
}

pub fn bowing_out(trial: Trial, tx: Tx) -> ProofOnly<Bool> fails nothing {
  claim result

  tells_nothing(trial, tx, (world, change) => {
    turns.bow_out(trial.user, edit world, edit change, trial.game_id)
  })
}

pub fn calling_off(trial: Trial, tx: Tx) -> ProofOnly<Bool> fails nothing {
  claim result

  tells_nothing(trial, tx, (world, change) => {
    turns.call_off(trial.user, edit world, edit change, trial.game_id)
  })
}

pub fn opining(trial: Trial, tx: Tx, word: Text, is_in_favor: Bool) -> ProofOnly<Bool>
    fails nothing {
  claim result

  tells_nothing(trial, tx, (world, change) => {
    disputes.give_opinion(trial.user, edit world, edit change, trial.game_id, word, is_in_favor)
  })
}

pub fn taking_back(trial: Trial, tx: Tx, word: Text) -> ProofOnly<Bool> fails nothing {
  claim result

  tells_nothing(trial, tx, (world, change) => {
    disputes.take_back(trial.user, edit world, edit change, trial.game_id, word)
  })
}

pub fn rejecting(trial: Trial, tx: Tx, word: Text) -> ProofOnly<Bool> fails nothing {
  claim result

  tells_nothing(trial, tx, (world, change) => {
    disputes.reject(trial.user, edit world, edit change, trial.game_id, word)
  })
}

pub fn lapsing(trial: Trial, tx: Tx, word: Text) -> ProofOnly<Bool> fails nothing {
  claim result

  tells_nothing(trial, tx, (world, change) => {
    disputes.let_lapse(trial.user, edit world, edit change, trial.game_id, word)
  })
}

pub fn creating(trial: Trial, tx: Tx, start: Text, pace: Pace) -> ProofOnly<Bool> fails nothing {
  claim result

  tells_nothing(trial, tx, (world, change) => {
    lobby.create(trial.user, edit world, edit change, start, pace)
  })
}

pub fn changing_the_start(trial: Trial, tx: Tx, start: Text) -> ProofOnly<Bool> fails nothing {
  claim result

  changed = lobby.change_start(trial.user, trial.game_id, start) catch _ {
    return proof_only(false)
  }

  tells_nothing(trial, tx, (world, change) => {
    changed.value.save(trial.user, edit world, edit change)
  })
}

pub fn rematching(trial: Trial, tx: Tx, start: Text, pace: Pace) -> ProofOnly<Bool> fails nothing {
  claim result

  opened = lobby.rematch(trial.user, trial.game_id, start, pace) catch _ {
    return proof_only(false)
  }

  tells_nothing(trial, tx, (world, change) => {
    opened.value.save(trial.user, edit world, edit change)
  })
}
