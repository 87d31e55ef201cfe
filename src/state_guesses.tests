import ./game { Guess, force_player }
import ./sample_games { bos_turn, cy_missed_and_bowed_out, noon, saved, set_guessed_words }

// Records a guess of Bo's at Cy's word, without asking the referee.
fn broken_by_bos_guess(user_id: Str, word: Word, is_right: Bool) -> Text {
  broken_rule(user_id, saved(bos_turn()), current => {
    edit_game(edit current, game => game.record_guess(1, Guess { rival: 2, is_right }, noon))
    set_guessed_words(edit current, "game", "bo", [word])
  })
}

test "a guess is judged truly, and only its player can make it" {
  expect broken_by_bos_guess("bo", "WARM", true) == ""
  expect broken_by_bos_guess("bo", "WARP", false) == ""
  expect broken_by_bos_guess("bo", "WARP", true).starts_with("every announcement")
  expect broken_by_bos_guess("bo", "WARM", false).starts_with("every announcement")
  expect broken_by_bos_guess("cy", "WARP", false).starts_with("only you add")
  expect broken_by_edit(
    "cy",
    bos_turn(),
    game => game.record_guess(1, Guess { rival: 0, is_right: false }, noon),
  ).contains("someone else's guess")
}

test "someone who has bowed out doesn't come back, or guess" {
  expect broken_by_edit("cy", cy_missed_and_bowed_out(), game => {
    force_player(edit game, 2, player => { player.has_bowed_out = false })
  }).contains("never rewritten")

  expect broken_by_edit("cy", cy_missed_and_bowed_out(), game => {
    force_player(edit game, 2, player => player.guesses.push(Guess { rival: 0, is_right: false }))
  }).contains("no more guesses")
}

test "each guess has one word, which is never rewritten" {
  tried: List<Word> = each([], ["HEAP"], ["HEAT", "HEAP"])
  expect broken_rule(
    "cy",
    saved(cy_missed_and_bowed_out()),
    current => set_guessed_words(edit current, "game", "cy", tried),
  ).contains("has one word")
}
