import ./game { Computer, Guess, force_player }
import ./sample_games {
  all_warm, disputing, embers_turn, lobby_with_ember, lone_hosts_turn, noon, saved, set_destination,
  set_guessed_words, started,
}

fn add_flint(edit current: State) {
  edit_game(edit current, game => game.add_computer("flint", noon))
  set_destination(edit current, "game", "flint", "MINT")
}

test "only the host adds a computer, and no seat changes its kind" {
  rule = "only the host adds a computer"
  expect broken_rule("ann", saved(lobby_with_ember()), current => add_flint(edit current)) == ""
  expect broken_rule(
    each("bo", "ember", "flint"),
    saved(lobby_with_ember()),
    current => add_flint(edit current),
  ).starts_with(rule)
  for (seat, computer) in [(1, some(Computer.flint)), (3, some(Computer.flint)), (3, none)] {
    expect broken_by_edit("ann", lobby_with_ember(), game => {
      force_player(edit game, seat, player => { player.computer = computer })
    }).starts_with(rule)
  }
}

test "a computer draws just for a new seat or starting word, by the same rules as a person" {
  expect broken_rule(each("ann", "ember"), saved(lobby_with_ember()), current => {
    set_destination(edit current, "game", "ember", "HEAT")
  }).contains("a computer draws just")

  (word, rule) = each(("HEAD", "shares no position"), ("QXZJ", "only a listed word"))
  expect broken_rule("ann", saved(lobby_with_ember()), current => {
    add_flint(edit current)
    set_destination(edit current, "game", "flint", Word(word))
  }).contains(rule)
}

test "no word is put forward if the host is the only person" {
  expect broken_by_edit("ann", lone_hosts_turn(), game => force_dispute(edit game, "WOLT"))
    .contains("the only person")
}

fn embers_turn_among_people() -> Game { started(lobby_with_ember(), moves: ["COLT", "BOLT"]) }

test "a computer only guesses, moves or passes, two seconds into its turn" {
  (rule, due, late) = ("a computer only", noon + 2s, noon + 2m)
  expect broken_by_edit("ember", embers_turn(), at: due, game => game.climb("CORD", all_warm, due))
    == ""
  early = due - 1ms
  expect broken_by_edit(
    "ember",
    embers_turn(),
    at: early,
    game => game.climb("CORD", all_warm, early),
  ).starts_with(rule)
  expect broken_by_edit("flint", embers_turn(), at: late, game => game.skip(2, 1, late))
    .starts_with(rule)
  expect broken_rule("flint", saved(embers_turn()), at: due, current => {
    edit_game(edit current, game => game.record_guess(2, Guess { rival: 0, is_right: false }, due))
    set_guessed_words(edit current, "game", "flint", ["HEAT"])
  }).starts_with(rule)

  expect broken_by_edit(
    "ember",
    disputing(started(lobby_with_ember()), "WOLD"),
    at: due,
    game => game.give_opinion("WOLD", backing(3), due),
  ).starts_with(rule)
  expect broken_by_edit(
    "ember",
    disputing(started(lobby_with_ember()), "WOLD"),
    at: late,
    game => game.let_lapse("WOLD", late),
  ).starts_with(rule)
  expect broken_by_edit(
    "ember",
    embers_turn_among_people(),
    at: due,
    game => force_dispute(edit game, "WOLT"),
  ).starts_with(rule)
}

test "nobody moves for a computer, and it's held to the truth like anyone" {
  due = noon + 2s
  (user_id, rule) =
    each(("ann", "whose turn it is"), ("flint", "whose turn it is"), ("", "a stranger"))
  expect broken_by_edit(user_id, embers_turn(), at: due, game => game.climb("CORD", all_warm, due))
    .contains(rule)

  expect broken_by_edit("ember", embers_turn(), at: due, game => game.climb("WOLD", all_warm, due))
    .contains("needs the host")
  expect broken_by_edit("ember", embers_turn(), at: due, game => {
    game.climb("CORD", ["WARM", "BAKE", "WARM"], due)
  }).starts_with("every announcement")
}
