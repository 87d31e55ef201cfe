import ./game { force_player, force_start, swap_seats }
import ./sample_games {
  add_game, bos_turn, called_off_with_ember, lobby_with_ember, noon, ready_lobby, saved,
  set_destination,
}

test "only the host changes the starting word, and only in the lobby" {
  rule = "only the host changes the starting word"
  (user_id, sample) = each(
    ("bo", ready_lobby()),
    ("ember", lobby_with_ember()),
    ("ann", bos_turn()),
    ("ann", called_off_with_ember()),
  )
  expect broken_by_edit(user_id, sample, game => force_start(edit game, "MILD")).starts_with(rule)
  expect broken_by_edit("ann", ready_lobby(), game => {
    force_start(edit game, "MILD")
    game.begin(noon)
  }).starts_with(rule)
}

test "a new starting word leaves the seats as they were" {
  is_removing = each(false, true)
  expect broken_by_edit("ann", ready_lobby(), game => {
    force_start(edit game, "MILD")
    if is_removing { game.remove("cy", noon) } else { swap_seats(edit game, 1, 2) }
  }).contains("leaves the seats")
}

test "a new starting word shares no position with a destination" {
  expect broken_by_edit("ann", ready_lobby(), game => force_start(edit game, "CORD"))
    .starts_with("a new starting word shares no position")
}

// Changes the word of `lobby_with_ember` to MILD, and clears the destinations of these people.
fn change_start(edit current: State, cleared: [Str]) {
  edit_game(edit current, game => {
    force_start(edit game, "MILD")
    for seat, id in ["ann", "bo", "cy"] {
      force_player(edit game, seat, player => { player.is_ready = not cleared.has(id) })
    }
  })

  for id in cleared { current.destinations.remove(("game", id)) }
  set_destination(edit current, "game", "ember", "HEAT")
}

test "a new starting word clears every person's destination, and lets a computer draw again" {
  var before = saved(lobby_with_ember())
  add_game(edit before, "other", ready_lobby())
  expect broken_rule("ann", before, current => change_start(edit current, ["ann", "bo", "cy"]))
    == ""
  expect broken_rule(
    "ann",
    before,
    current => change_start(edit current, each(["ann", "bo"], ["bo", "cy"])),
  ).contains("clears every person's")

  // It doesn't let the host choose for a person, or reach into another lobby.
  (game_id, owner_id) = each(("game", "bo"), ("other", "bo"))
  expect broken_rule("ann", before, current => {
    change_start(edit current, ["ann", "bo", "cy"])
    set_destination(edit current, game_id, owner_id, "HEAT")
  }).starts_with("only you choose")

  expect broken_rule("ann", before, current => {
    change_start(edit current, ["ann", "bo", "cy"])
    current.destinations.remove(("other", "bo"))
  }).contains("destination away")
}
