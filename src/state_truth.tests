import ./game { Event, Guess, force_remark, force_remarks }
import ./sample_games { all_warm, bos_turn, noon, one_move_from_warm }

test "every announcement is true, and so is every win" {
  expect broken_by_edit("bo", one_move_from_warm(), game => game.climb("WARM", all_warm, noon))
    == ""
  expect broken_by_edit(
    "bo",
    bos_turn(),
    game => game.climb("CORD", ["WARM", "BAKE", "WARM"], noon),
  ).starts_with("every announcement")

  // Cy gets warmer either way, but would miss the win.
  expect broken_by_edit(
    "bo",
    one_move_from_warm(),
    game => game.climb("WARM", ["WARM", "WARM", "FARM"], noon),
  ).starts_with("every announcement")
}

test "nothing that didn't happen is put on record" {
  event: Event = each(:passed, :skipped, :bowed_out, :guessed(Guess { rival: 0, is_right: true }))
  expect broken_by_edit(each("bo", "cy"), bos_turn(), game => force_remark(edit game, 1, event))
    .contains("what happened")
}

test "a lost turn is put on record as what it was" {
  late = noon + 2m
  expect broken_by_edit("cy", bos_turn(), at: late, game => {
    game.skip(2, 1, late)
    force_remarks(edit game, [])
  }).contains("what happened")

  expect broken_by_edit("cy", bos_turn("ENVY"), at: late, game => game.pass(1, "ENVY", late))
    .contains("what happened")
  expect broken_by_edit("bo", bos_turn("ENVY"), at: late, game => game.skip(2, 1, late))
    .contains("what happened")
}
