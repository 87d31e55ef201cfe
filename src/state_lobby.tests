import ./game { Computer, force_barred, force_pace, force_player, force_rematch_of, swap_seats }
import ./sample_games {
  bos_turn, called_off_with_ember, lobby_with_ember, noon, ready_lobby, saved, set_destination,
}

test "only its host opens or deletes a game, and only as a lobby" {
  (anns_game, rule) = (Game("ann", "COLD", :quick, noon), "only its host opens or deletes")
  expect broken_rule("ann", State {}, current => current.games.put("new", anns_game)) == ""
  expect broken_rule("bo", State {}, current => current.games.put("new", anns_game))
    .starts_with(rule)
  expect broken_rule("ann", saved(ready_lobby()), current => {
    current.games.remove("game")
    for id in ["ann", "bo", "cy"] { current.destinations.remove(("game", id)) }
  }) == ""

  expect broken_rule("bo", saved(ready_lobby()), current => current.games.remove("game"))
    .starts_with(rule)
  expect broken_rule("ann", saved(bos_turn()), current => current.games.remove("game"))
    .starts_with(rule)
}

test "a new game seats others only for their rematch" {
  var crowded = Game("ann", "COLD", :quick, noon)
  crowded.join("bo", noon)
  expect broken_rule("ann", State {}, current => current.games.put("new", crowded))
    .contains("only for their rematch")
}

test "a rematch is of a game that has finished" {
  var rematch = Game("ann", "COLD", :quick, noon)
  rematch.join("bo", noon)
  force_rematch_of(edit rematch, "game")
  expect broken_rule("ann", saved(bos_turn()), current => current.games.put("new", rematch))
    .contains("only for their rematch")
}

test "a rematch seats a computer as the one that it was" {
  for (computer, rule) in [
    (some(Computer.ember), ""),
    (some(Computer.flint), "a new game seats others only for their rematch"),
    (none, "a new game seats others only for their rematch"),
  ] {
    finished = called_off_with_ember()
    expect broken_rule("bo", saved(finished), current => {
      var rematch = finished.rematch("game", "bo", "COLD", :quick, noon)
      force_player(edit rematch, 3, player => { player.computer = computer })
      current.games.put("new", rematch)
      set_destination(edit current, "new", "ember", "MINT")
    }) == rule
  }
}

test "all that a stranger can do to a game is join it" {
  expect broken_by_edit("di", ready_lobby(), game => game.join("di", noon)) == ""
  expect broken_by_edit("di", ready_lobby(), game => game.join("ed", noon)).contains("a stranger")
}

test "only the host starts a game, calls it off or removes someone" {
  expect broken_by_edit("ann", bos_turn(), game => game.call_off(noon)) == ""
  expect broken_by_edit("bo", bos_turn(), game => game.call_off(noon)).starts_with("only the host")
  expect broken_by_edit("ann", ready_lobby(), game => game.begin(noon)) == ""
  expect broken_by_edit("bo", ready_lobby(), game => game.begin(noon)).starts_with("only the host")
  user_id = each("ann", "cy")
  expect broken_rule(user_id, saved(ready_lobby()), current => {
    edit_game(edit current, game => {
      if user_id == "cy" { game.unseat("cy", noon) } else { game.remove("cy", noon) }
    })

    current.destinations.remove(("game", "cy"))
  }) == ""

  expect broken_by_edit("bo", ready_lobby(), game => game.unseat("cy", noon))
    .starts_with("only the host")
}

test "a game's pace never changes, and nor does the game that it's a rematch of" {
  expect broken_by_edit(
    "ann",
    each(ready_lobby(), bos_turn()),
    game => force_pace(edit game, :relaxed),
  ).contains("never change")
  expect broken_by_edit("ann", ready_lobby(), game => force_rematch_of(edit game, "other"))
    .contains("never change")
}

test "a game that has started never reopens" {
  reopened = Game("ann", "COLD", :quick, noon)
  expect broken_rule("ann", saved(bos_turn()), current => current.games.put("game", reopened))
    .contains("reopens")
}

test "you seat only yourself, and nobody changes places" {
  expect broken_by_edit(each("ann", "bo"), ready_lobby(), game => game.join("di", noon))
    .contains("seat only yourself")
  expect broken_by_edit("cy", ready_lobby(), game => swap_seats(edit game, 1, 2))
    .contains("changes places")
}

fn lobby_barring_di() -> Game {
  var game = ready_lobby()
  game.join("di", noon)
  game.remove("di", noon)
  game
}

test "a lobby bars just those who were removed from it" {
  rule = "a lobby bars just"
  expect broken_by_edit("ann", ready_lobby(), game => game.unseat("cy", noon)).starts_with(rule)
  expect broken_by_edit("cy", ready_lobby(), game => game.remove("cy", noon)).starts_with(rule)
  expect broken_by_edit("ann", ready_lobby(), game => force_barred(edit game, ["di"]))
    .starts_with(rule)
  expect broken_by_edit("ann", lobby_barring_di(), game => force_barred(edit game, []))
    .starts_with(rule)
  var fresh = Game("ann", "COLD", :quick, noon)
  force_barred(edit fresh, ["di"])
  expect broken_rule("ann", State {}, current => current.games.put("new", fresh)).starts_with(rule)
}

test "a computer that's removed isn't barred" {
  expect broken_by_edit("ann", lobby_with_ember(), game => {
    game.remove("ember", noon)
    force_barred(edit game, ["ember"])
  }).starts_with("a lobby bars just")
}

test "nobody who is barred gets a seat" {
  expect broken_by_edit("ed", lobby_barring_di(), game => game.join("ed", noon)) == ""
  expect broken_by_edit("di", lobby_barring_di(), game => {
    force_barred(edit game, [])
    game.join("di", noon)
    force_barred(edit game, ["di"])
  }).starts_with("nobody who is barred")
}
