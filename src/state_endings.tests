import ./game { Ending, force_phase, force_turn }
import ./sample_games {
  ann_last_to_pass, bos_turn, embers_turn, lone_hosts_turn, noon, ready_lobby,
}

test "nobody ends a game without its cause, and so sees every word" {
  ending: Ending = each(:dead_end, :deserted, :reached([]), :reached([1]))
  sample = each(bos_turn(), bos_turn("ENVY"))
  expect broken_by_edit("bo", sample, game => force_phase(edit game, :over(ending)))
    .contains("five causes")
}

test "not even the host ends a game that hasn't started" {
  expect broken_by_edit("ann", ready_lobby(), game => force_phase(edit game, :over(:called_off)))
    .contains("five causes")
}

test "a game is deserted only once one player is left" {
  expect broken_by_edit("cy", bos_turn(), game => {
    game.bow_out(2, noon)
    force_phase(edit game, :over(:deserted))
  }).contains("five causes")
}

test "a game with computers is deserted only once no person is in the race" {
  expect broken_by_edit(
    "ann",
    each(embers_turn(), lone_hosts_turn()),
    game => game.bow_out(0, noon),
  ) == ""
  expect broken_by_edit("ann", lone_hosts_turn(), game => force_phase(edit game, :over(:deserted)))
    .contains("five causes")
}

test "a dead end ends a game once its last player has passed, or has run out of time" {
  late = noon + 2m
  expect broken_by_edit("ann", ann_last_to_pass(), game => game.pass(0, "ENVY", noon)) == ""
  expect broken_by_edit("bo", ann_last_to_pass(), at: late, game => game.skip(1, 0, late)) == ""
  expect broken_by_edit("bo", ann_last_to_pass(), game => game.pass(0, "ENVY", noon))
    .contains("still have time")
}

test "you're stuck only once you've lost a turn at a dead end" {
  expect broken_by_edit("bo", bos_turn("ENVY"), game => game.pass(1, "ENVY", noon)) == ""
  expect broken_by_edit(
    "bo",
    bos_turn("ENVY"),
    game => force_turn(edit game, turn => turn.stuck.push(0)),
  ).contains("you're stuck only")
  expect broken_by_edit("bo", bos_turn("ENVY"), game => {
    game.pass(1, "ENVY", noon)
    force_turn(edit game, turn => turn.stuck.push(0))
  }).contains("you're stuck only")

  late = noon + 2m
  expect broken_by_edit("cy", bos_turn(), at: late, game => {
    game.skip(2, 1, late)
    force_turn(edit game, turn => turn.stuck.push(1))
  }).contains("you're stuck only")
}

test "you can pass only at a dead end" {
  expect broken_by_edit("bo", bos_turn(), game => force_turn(edit game, turn => { turn.seat = 2 }))
    .contains("pass only")
}
