// A proof that a computer doesn't cheat.
part of secrecy

// Whatever another player is hiding, be that a person or a computer, it plays the same word, makes
// the same guess at the same rival, or passes.
pub fn a_computer_never_peeks(
  db: State,
  game_id: Text,
  rival: Rival,
  now: Moment,
) -> ProofOnly<Bool> fails nothing {
  claim result

  seated = access.computer_in_turn(db, game_id, now) else return proof_only(true)
  own_id = seated.game.players[seated.seat].user_id
  if rival.game_id == game_id and rival.id == own_id { return proof_only(true) }
  one = after_acting(world_with(db, rival, rival.one), seated, now) catch _ {
    return proof_only(false)
  }

  other = after_acting(world_with(db, rival, rival.other), seated, now) catch _ {
    return proof_only(false)
  }

  in_one = one.games.get(game_id) else return proof_only(false)
  in_other = other.games.get(game_id) else return proof_only(false)
  (ours, theirs) = (in_one.players[seated.seat].guesses, in_other.players[seated.seat].guesses)
  proof_only(
    in_one.current_word() == in_other.current_word()
      and (ours.size, ours.last()?.rival) == (theirs.size, theirs.last()?.rival)
      and identical(
        one.guessed_words.get((game_id, own_id)),
        other.guessed_words.get((game_id, own_id)),
      )
  )
}

inline fn after_acting(take world: State, seated: access.Seated, now: Moment) -> State {
  computer_turns.act(edit world, seated, now)
  world
}
