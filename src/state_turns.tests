import ./game { force_turn }
import ./sample_games { all_warm, bos_turn, bos_wold_waiting, noon, ready_lobby }

test "only the player whose turn it is can move, and only once" {
  expect broken_by_edit("bo", bos_turn(), game => game.climb("CORD", all_warm, noon)) == ""
  expect broken_by_edit(each("ann", "cy"), bos_turn(), game => game.climb("CORD", all_warm, noon))
    .contains("whose turn it is")
  expect broken_by_edit("bo", bos_turn(), game => {
    for word in ["BOLD", "BOLT"] { game.climb(word, all_warm, noon) }
  }).contains("whose turn it is")
}

test "turns go round the table in order" {
  for seat in [0, 2] {
    expect broken_by_edit("ann", ready_lobby(), game => {
      game.begin(noon)
      force_turn(edit game, turn => { turn.seat = seat })
    }).contains("in order")
  }

  // After Bo's move it's Cy's turn, so it isn't Ann's, or Bo's again.
  for seat in [0, 1] {
    expect broken_by_edit("bo", bos_turn(), game => {
      game.climb("CORD", all_warm, noon)
      force_turn(edit game, turn => { turn.seat = seat })
    }).contains("in order")
  }
}

test "nobody is skipped early, or bowed out by someone else" {
  expect broken_by_edit("cy", bos_turn(), game => game.skip(2, 1, noon + 2m))
    .contains("still have time")
  expect broken_by_edit("bo", bos_turn(), game => game.bow_out(1, noon)) == ""
  expect broken_by_edit("ann", bos_turn(), game => game.bow_out(2, noon))
    .contains("bow yourself out")
}

test "a turn may be skipped from the very moment that its time is up" {
  (early, late) = (noon + 2m - 1ms, noon + 2m)
  expect broken_by_edit("cy", bos_turn(), at: late, game => game.skip(2, 1, late)) == ""
  expect broken_by_edit("cy", bos_turn(), at: early, game => game.skip(2, 1, late))
    .contains("still have time")
}

test "a turn's clock starts with the turn, a rejection or a lapse, and nobody moves it" {
  later = noon + 1m
  expect broken_by_edit("bo", bos_turn(), at: later, game => game.climb("CORD", all_warm, later))
    == ""
  expect broken_by_edit("ann", bos_wold_waiting(), at: later, game => game.reject("WOLD", later))
    == ""

  // Each of these would leave the next player short of time.
  expect broken_by_edit("ann", ready_lobby(), at: later, game => game.begin(noon)).contains("clock")
  expect broken_by_edit("bo", bos_turn(), at: later, game => game.climb("CORD", all_warm, noon))
    .contains("clock")
  expect broken_by_edit("ann", bos_wold_waiting(), at: later, game => game.reject("WOLD", noon))
    .contains("clock")

  // A rival can't hurry Bo, and he can't buy time.
  (user_id, began) = each(("cy", noon - 2m), ("bo", later))
  expect broken_by_edit(user_id, bos_turn(), at: later, game => {
    force_turn(edit game, turn => { turn.began = began })
  }).contains("clock")
}
