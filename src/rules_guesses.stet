// Who may spend a guess.
part of rules

pub fn spends_only_own_guesses(was: Game, became: Game, user_id: Str) -> Bool {
  if was.phase is :lobby {
    return became.players.all(player => player.guesses.is_empty())
  }

  for seat, player in became.players {
    earlier = was.players.get(seat)?.guesses else return false
    is_kept = earlier.size <= player.guesses.size and player.guesses[..earlier.size] == earlier
    if not is_kept or (player.user_id != user_id and player.guesses.size > earlier.size) {
      return false
    }
  }

  true
}

pub fn takes_no_guess_after_bowing_out(was: Game, became: Game) -> Bool {
  every seat, player in was.players {
    not player.has_bowed_out or became.players.get(seat)?.guesses == player.guesses
  }
}
