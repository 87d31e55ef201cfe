import ./game { force_player }
import ./sample_games { bos_turn, noon, ready_lobby, saved, set_destination }

fn broken_by_bos_pick(user_id: Str, game: Game, word: Word) -> Text {
  broken_rule(user_id, saved(game), current => set_destination(edit current, "game", "bo", word))
}

test "only you choose your destination, from those that share no position, until the start" {
  expect broken_by_bos_pick("bo", ready_lobby(), "HEAT") == ""
  expect broken_by_bos_pick("ann", ready_lobby(), "HEAT").starts_with("only you choose")
  expect broken_by_bos_pick("bo", ready_lobby(), "HEAD").contains("shares no position")
  expect broken_by_bos_pick("bo", bos_turn(), "HEAT").contains("locked")
  expect broken_rule(
    "bo",
    saved(bos_turn()),
    current => current.destinations.remove(("game", "bo")),
  ).contains("locked")
}

test "only a listed word is picked as a destination" {
  expect broken_by_bos_pick("bo", ready_lobby(), "QXZJ").starts_with("only a listed word")
}

test "only a new starting word takes a seated rival's destination away" {
  expect broken_rule(
    each("ann", "bo"),
    saved(ready_lobby()),
    current => current.destinations.remove(("game", "cy")),
  ).contains("destination away")
}

test "a player is ready just if their destination is saved" {
  rule = "a player is ready just if"
  expect broken_rule(
    "cy",
    saved(ready_lobby()),
    current => current.destinations.remove(("game", "cy")),
  ).starts_with(rule)
  expect broken_rule(
    "di",
    saved(ready_lobby()),
    current => set_destination(edit current, "game", "di", "WARM"),
  ).starts_with(rule)
  expect broken_by_edit("cy", ready_lobby(), game => game.unseat("cy", noon)).starts_with(rule)
  expect broken_rule("ann", saved(ready_lobby()), current => current.games.remove("game"))
    .starts_with(rule)
  expect broken_by_edit("di", ready_lobby(), game => {
    game.join("di", noon)
    game.accept_destination(3, "WARM", noon)
  }).starts_with(rule)

  expect broken_by_edit("bo", ready_lobby(), game => {
    force_player(edit game, 2, player => { player.is_ready = false })
  }).starts_with(rule)
}
