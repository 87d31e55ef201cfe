import ./game { Opinion, force_remark, force_remarks, force_turn }
import ./sample_games {
  after_rejections, all_warm, bos_turn, bos_wold_waiting, disputing, noon, ready_lobby, started,
}

fn with_opinion(take game: Game, word: Word, opinion: Opinion) -> Game {
  game.give_opinion(word, opinion, noon)
  game
}

fn bos_wold_backed() -> Game { with_opinion(bos_wold_waiting(), "WOLD", backing(2)) }

fn bos_wold_lapsed() -> Game {
  var game = bos_wold_waiting()
  game.let_lapse("WOLD", noon + 2m)
  game
}

fn hosts_wolt_waiting() -> Game {
  disputing(started(ready_lobby(), moves: ["COLT", "BOLT"]), "WOLT")
}

fn hosts_wolt_opposed() -> Game {
  with_opinion(hosts_wolt_waiting(), "WOLT", Opinion { seat: 1, is_in_favor: false })
}

fn hosts_wolt_opposed_and_backed() -> Game {
  with_opinion(hosts_wolt_opposed(), "WOLT", backing(2))
}

fn clear_dispute(edit game: Game) {
  force_turn(edit game, turn => { turn.dispute = none })
}

test "an unlisted word is put forward by its player, and played only by the host" {
  expect broken_by_edit("bo", bos_turn(), game => game.open_dispute("WOLD", noon)) == ""
  expect broken_by_edit("ann", bos_turn(), game => game.open_dispute("WOLD", noon))
    .contains("put a word forward")
  expect broken_by_edit(
    "ann",
    bos_wold_waiting(),
    game => game.climb(game.allow("WOLD", noon), all_warm, noon),
  ) == ""
  expect broken_by_edit("ann", bos_wold_waiting(), game => game.climb("CORD", all_warm, noon))
    .contains("needs the host")
  expect broken_by_edit(
    "bo",
    each(bos_turn(), bos_wold_waiting()),
    game => game.climb("WOLD", all_warm, noon),
  ).contains("needs the host")
}

test "a dispute isn't handed on to the next player" {
  late = noon + 2m
  expect broken_by_edit("bo", bos_wold_waiting(), at: late, game => game.bow_out(1, late)) == ""
  expect broken_by_edit("bo", bos_wold_waiting(), at: late, game => {
    game.bow_out(1, late)
    force_dispute(edit game, "WOLD")
  }).contains("put a word forward")
}

test "a listed word isn't disputed, and nor is a rejected one" {
  expect broken_by_edit("bo", after_rejections(["WOLD"]), game => force_dispute(edit game, "XOLD"))
    == ""
  expect broken_by_edit(
    "bo",
    after_rejections(["WOLD"]),
    game => force_dispute(edit game, each("BOLD", "WOLD")),
  ).contains("isn't disputed")
}

test "a word that was rejected is never played" {
  expect broken_by_edit(
    "bo",
    after_rejections(["BOLD"]),
    game => game.climb("GOLD", all_warm, noon),
  ) == ""
  expect broken_by_edit("bo", after_rejections(["BOLD"]), game => {
    record = copy game.remarks
    force_remarks(edit game, [])
    game.climb("BOLD", all_warm, noon)
    force_remarks(edit game, record)
  }).contains("never played")
}

test "a rival gives their own opinion, and nobody else's" {
  objection = Opinion { seat: 2, is_in_favor: false }
  expect broken_by_edit("cy", each(bos_wold_waiting(), bos_wold_backed()), game => {
    game.give_opinion("WOLD", objection, noon)
  }) == ""

  for (user_id, sample, word, opinions) in [
    ("ann", hosts_wolt_waiting(), "WOLT", List.filled(1, backing(1))),  // The host speaks for Bo.
    ("ann", hosts_wolt_waiting(), "WOLT", List.filled(1, backing(0))),
    // Her next word comes ready backed.
    ("ann", hosts_wolt_waiting(), "XOLT", List.filled(1, backing(1))),
    ("ann", bos_wold_waiting(), "WOLD", List.filled(1, backing(0))),
    ("bo", bos_wold_waiting(), "WOLD", List.filled(1, backing(1))),
    ("bo", bos_turn(), "WOLD", List.filled(1, backing(2))),
    ("bo", bos_wold_backed(), "WOLD", List<Opinion>()),
  ] {
    expect broken_by_edit(user_id, sample, game => {
      force_dispute(edit game, Word(word), opinions: opinions)
    }).contains("their own opinion")
  }
}

test "only the host rules, and only on the word that's in dispute" {
  expect broken_by_edit("ann", bos_wold_waiting(), game => game.reject("WOLD", noon)) == ""
  expect broken_by_edit(each("bo", "cy"), bos_wold_waiting(), game => game.reject("WOLD", noon))
    .starts_with("only the host rules")

  // This would ban a word that nobody has tried.
  expect broken_by_edit("ann", each(bos_turn(), bos_wold_waiting()), game => {
    clear_dispute(edit game)
    force_remark(edit game, 0, :rejected("XOLD"))
  }).starts_with("only the host rules")
}

test "a ruling takes effect" {
  expect broken_by_edit("ann", bos_wold_waiting(), game => {
    force_remark(edit game, 0, each(:allowed("WOLD"), :rejected("WOLD")))
  }).starts_with("only the host rules")
}

test "the host doesn't rule on their own word before a rival's say" {
  expect broken_by_edit("ann", hosts_wolt_waiting(), game => force_allow(edit game, "WOLT"))
    .contains("after a rival's say")

  expect broken_by_edit("ann", hosts_wolt_waiting(), game => {
    force_remark(edit game, 0, :rejected("WOLT"))
    clear_dispute(edit game)
  }).contains("after a rival's say")
}

fn force_allow(edit game: Game, word: Word) {
  force_remark(edit game, 0, :allowed(word))
  game.climb(word, all_warm, noon)
}

test "the host's disputed word is played only if it's backed" {
  expect broken_by_edit(
    "ann",
    hosts_wolt_opposed_and_backed(),
    game => force_allow(edit game, "WOLT"),
  ) == ""
  expect broken_by_edit("ann", hosts_wolt_opposed(), game => force_allow(edit game, "WOLT"))
    .contains("backed")
  expect broken_by_edit("ann", hosts_wolt_opposed(), game => game.reject("WOLT", noon)) == ""
}

test "it takes a ruling to play a disputed word, and that or a lapse to clear another's" {
  expect broken_by_edit("bo", bos_wold_waiting(), game => game.take_back(1, "WOLD", noon)) == ""
  expect broken_by_edit(each("ann", "cy"), bos_wold_waiting(), game => clear_dispute(edit game))
    .contains("takes a ruling")
  expect broken_by_edit("ann", bos_wold_waiting(), game => game.climb("WOLD", all_warm, noon))
    .contains("takes a ruling")
  expect broken_by_edit("ann", hosts_wolt_waiting(), game => game.climb("WOLT", all_warm, noon))
    .contains("takes a ruling")
}

test "nobody loses a turn while their word waits for a ruling" {
  late = noon + 2m
  expect broken_by_edit("ann", bos_turn(), at: late, game => game.skip(0, 1, late)) == ""
  expect broken_by_edit("ann", hosts_wolt_waiting(), game => game.bow_out(0, noon)) == ""
  expect broken_by_edit(
    each("ann", "cy"),
    each(bos_wold_waiting(), bos_wold_backed()),
    at: late,
    game => {
      clear_dispute(edit game)
      game.skip(2, 1, late)
    },
  ).contains("their word waits")
}

test "a word is put forward only in time, and not after a lapse" {
  late = noon + 2m
  expect broken_by_edit("bo", bos_turn(), at: late - 1ms, game => force_dispute(edit game, "WOLD"))
    == ""
  expect broken_by_edit("bo", bos_turn(), at: late, game => force_dispute(edit game, "WOLD"))
    .contains("only in time")
  expect broken_by_edit("bo", bos_wold_lapsed(), at: late, game => force_dispute(edit game, "XOLD"))
    .contains("not after a lapse")
}

test "a word lapses only when time is up, and gives its player a fresh clock" {
  (user_id, late) = (each("ann", "bo", "cy"), noon + 2m)
  expect broken_by_edit(user_id, bos_wold_waiting(), at: late, game => game.let_lapse("WOLD", late))
    == ""
  expect broken_by_edit(user_id, bos_wold_waiting(), at: late - 1ms, game => {
    game.let_lapse("WOLD", late)
    force_turn(edit game, turn => { turn.began = late - 1ms })
  }).contains("lapses only when")

  expect broken_by_edit(user_id, bos_wold_waiting(), at: late, game => {
    game.let_lapse("WOLD", late)
    force_turn(edit game, turn => { turn.began = noon })
  }).contains("clock")

  // This would buy time with no word waiting.
  expect broken_by_edit(user_id, bos_turn(), at: late, game => {
    force_dispute(edit game, "WOLD")
    game.let_lapse("WOLD", late)
  }).contains("lapses only when")
}

test "a lapse counts for the rest of its turn alone" {
  late = noon + 2m
  expect broken_by_edit("bo", each(bos_turn(), bos_wold_lapsed()), game => {
    force_turn(edit game, turn => { turn.has_had_lapse = not turn.has_had_lapse })
  }).contains("a lapse counts")

  expect broken_by_edit("bo", bos_wold_lapsed(), at: late, game => {
    game.climb("CORD", all_warm, late)
    force_turn(edit game, turn => { turn.has_had_lapse = true })
  }).contains("a lapse counts")
}
