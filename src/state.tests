// These tests break each rule in `State.rules` on purpose. The mutations never do, so nothing else
// would notice if a rule were weakened or removed.
import ./game {
  Computer, Dispute, Ending, Event, Guess, Opinion, Remark, force_barred, force_pace, force_phase,
  force_player, force_remark, force_remarks, force_rematch_of, force_start, force_turn, swap_seats,
}
import ./sample_games {
  add_game, after_rejections, all_warm, ann_last_to_pass, bos_turn, bos_wold_waiting,
  called_off_with_ember, cy_missed_and_bowed_out, disputing, embers_turn, lobby_with_ember,
  lone_hosts_turn, noon, one_move_from_warm, ready_lobby, saved, set_destination, set_guessed_words,
  started,
}

// Returns the name of the first rule that stops `user_id` from making this edit, or "" if none
// does.
fn broken_rule<E>(
  user_id: Str,
  before: State,
  role: Int = 0,
  at: Moment = noon,
  make_edit: fn(edit State) fails E,
) -> Text {
  var after = copy before, tx = saved_state.fake_tx(user_id, at, role)
  make_edit(edit after)
  saved_state.run_rules(before, after, edit tx)
  if tx.broken_rule is some(rule) { "{rule.text()}" } else { "" }
}

fn broken_by_edit<E>(
  user_id: Str,
  game: Game,
  at: Moment = noon,
  make_edit: fn(edit Game) fails E,
) -> Text {
  broken_rule(user_id, saved(game), at: at, current => edit_game(edit current, make_edit))
}

fn edit_game<E>(edit current: State, make_edit: fn(edit Game) fails E) {
  var game = current.games.get("game") else panic("`saved` gives it that id")
  make_edit(edit game)
  current.games.put("game", game)
}

test "only staff can set someone else's name" {
  expect broken_rule("ann", State {}, current => current.names.put("ann", "Ann")) == ""
  expect broken_rule("bo", State {}, current => current.names.put("ann", "Ann"))
    .starts_with("only staff")
  expect broken_rule(
    "bo",
    State {},
    role: Role.staff.rank(),
    current => current.names.put("ann", "Ann"),
  ) == ""
}

test "a new name has something visible" {
  expect broken_rule("ann", State {}, current => current.names.put("ann", "\u{200e}"))
    .contains("visible")
}

test "only its host opens or deletes a game, and only as a lobby" {
  (anns_game, rule) = (Game("ann", "COLD", :quick, noon), "only its host opens or deletes")
  expect broken_rule("ann", State {}, current => current.games.put("new", anns_game)) == ""
  expect broken_rule("bo", State {}, current => current.games.put("new", anns_game))
    .starts_with(rule)
  expect broken_rule("ann", saved(ready_lobby()), current => {
    current.games.remove("game")
    for id in ["ann", "bo", "cy"] { current.destinations.remove(("game", id)) }
  }) == ""

  expect broken_rule("bo", saved(ready_lobby()), current => current.games.remove("game"))
    .starts_with(rule)
  expect broken_rule("ann", saved(bos_turn()), current => current.games.remove("game"))
    .starts_with(rule)
}

test "a new game seats others only for their rematch" {
  var crowded = Game("ann", "COLD", :quick, noon)
  crowded.join("bo", noon)
  expect broken_rule("ann", State {}, current => current.games.put("new", crowded))
    .contains("only for their rematch")
}

test "all that a stranger can do to a game is join it" {
  expect broken_by_edit("di", ready_lobby(), game => game.join("di", noon)) == ""
  expect broken_by_edit("di", ready_lobby(), game => game.join("ed", noon)).contains("a stranger")
}

test "only the host starts a game, calls it off or removes someone" {
  expect broken_by_edit("ann", bos_turn(), game => game.call_off(noon)) == ""
  expect broken_by_edit("bo", bos_turn(), game => game.call_off(noon)).starts_with("only the host")
  expect broken_by_edit("ann", ready_lobby(), game => game.begin(noon)) == ""
  expect broken_by_edit("bo", ready_lobby(), game => game.begin(noon)).starts_with("only the host")
  user_id = each("ann", "cy")
  expect broken_rule(user_id, saved(ready_lobby()), current => {
    edit_game(edit current, game => {
      if user_id == "cy" { game.unseat("cy", noon) } else { game.remove("cy", noon) }
    })

    current.destinations.remove(("game", "cy"))
  }) == ""

  expect broken_by_edit("bo", ready_lobby(), game => game.unseat("cy", noon))
    .starts_with("only the host")
}

// Changes the word of `lobby_with_ember` to MILD, and clears the destinations of these people.
fn change_start(edit current: State, cleared: [Str]) {
  edit_game(edit current, game => {
    force_start(edit game, "MILD")
    for seat, id in ["ann", "bo", "cy"] {
      force_player(edit game, seat, player => { player.is_ready = not cleared.has(id) })
    }
  })

  for id in cleared { current.destinations.remove(("game", id)) }
  set_destination(edit current, "game", "ember", "HEAT")
}

test "a new starting word clears every person's destination, and lets a computer draw again" {
  var before = saved(lobby_with_ember())
  add_game(edit before, "other", ready_lobby())
  expect broken_rule("ann", before, current => change_start(edit current, ["ann", "bo", "cy"]))
    == ""
  expect broken_rule(
    "ann",
    before,
    current => change_start(edit current, each(["ann", "bo"], ["bo", "cy"])),
  ).contains("clears every person's")

  // It doesn't let the host choose for a person, or reach into another lobby.
  (game_id, owner_id) = each(("game", "bo"), ("other", "bo"))
  expect broken_rule("ann", before, current => {
    change_start(edit current, ["ann", "bo", "cy"])
    set_destination(edit current, game_id, owner_id, "HEAT")
  }).starts_with("only you choose")

  expect broken_rule("ann", before, current => {
    change_start(edit current, ["ann", "bo", "cy"])
    current.destinations.remove(("other", "bo"))
  }).contains("destination away")
}

test "only the host changes the starting word, and only in the lobby" {
  rule = "only the host changes the starting word"
  (user_id, sample) = each(
    ("bo", ready_lobby()),
    ("ember", lobby_with_ember()),
    ("ann", bos_turn()),
    ("ann", called_off_with_ember()),
  )
  expect broken_by_edit(user_id, sample, game => force_start(edit game, "MILD")).starts_with(rule)
  expect broken_by_edit("ann", ready_lobby(), game => {
    force_start(edit game, "MILD")
    game.begin(noon)
  }).starts_with(rule)
}

test "a new starting word leaves the seats as they were" {
  is_removing = each(false, true)
  expect broken_by_edit("ann", ready_lobby(), game => {
    force_start(edit game, "MILD")
    if is_removing { game.remove("cy", noon) } else { swap_seats(edit game, 1, 2) }
  }).contains("leaves the seats")
}

test "a new starting word shares no position with a destination" {
  expect broken_by_edit("ann", ready_lobby(), game => force_start(edit game, "CORD"))
    .starts_with("a new starting word shares no position")
}

test "a game that has started never reopens" {
  reopened = Game("ann", "COLD", :quick, noon)
  expect broken_rule("ann", saved(bos_turn()), current => current.games.put("game", reopened))
    .contains("reopens")
}

fn broken_by_bos_pick(user_id: Str, game: Game, word: Word) -> Text {
  broken_rule(user_id, saved(game), current => set_destination(edit current, "game", "bo", word))
}

test "only you choose your destination, from those that share no position, until the start" {
  expect broken_by_bos_pick("bo", ready_lobby(), "HEAT") == ""
  expect broken_by_bos_pick("ann", ready_lobby(), "HEAT").starts_with("only you choose")
  expect broken_by_bos_pick("bo", ready_lobby(), "HEAD").contains("shares no position")
  expect broken_by_bos_pick("bo", bos_turn(), "HEAT").contains("locked")
  expect broken_rule(
    "bo",
    saved(bos_turn()),
    current => current.destinations.remove(("game", "bo")),
  ).contains("locked")
}

test "only a listed word is picked as a destination" {
  expect broken_by_bos_pick("bo", ready_lobby(), "QXZJ").starts_with("only a listed word")
}

test "only the player whose turn it is can move, and only once" {
  expect broken_by_edit("bo", bos_turn(), game => game.climb("CORD", all_warm, noon)) == ""
  expect broken_by_edit(each("ann", "cy"), bos_turn(), game => game.climb("CORD", all_warm, noon))
    .contains("whose turn it is")
  expect broken_by_edit("bo", bos_turn(), game => {
    for word in ["BOLD", "BOLT"] { game.climb(word, all_warm, noon) }
  }).contains("whose turn it is")
}

test "every announcement is true, and so is every win" {
  expect broken_by_edit("bo", one_move_from_warm(), game => game.climb("WARM", all_warm, noon))
    == ""
  expect broken_by_edit(
    "bo",
    bos_turn(),
    game => game.climb("CORD", ["WARM", "BAKE", "WARM"], noon),
  ).starts_with("every announcement")

  // Cy gets warmer either way, but would miss the win.
  expect broken_by_edit(
    "bo",
    one_move_from_warm(),
    game => game.climb("WARM", ["WARM", "WARM", "FARM"], noon),
  ).starts_with("every announcement")
}

test "what's been played is never rewritten" {
  expect broken_by_edit("ann", one_move_from_warm(), game => { game = bos_turn() })
    .contains("never rewritten")
}

// Records a guess of Bo's at Cy's word, without asking the referee.
fn broken_by_bos_guess(user_id: Str, word: Word, is_right: Bool) -> Text {
  broken_rule(user_id, saved(bos_turn()), current => {
    edit_game(edit current, game => game.record_guess(1, Guess { rival: 2, is_right }, noon))
    set_guessed_words(edit current, "game", "bo", [word])
  })
}

test "a guess is judged truly, and only its player can make it" {
  expect broken_by_bos_guess("bo", "WARM", true) == ""
  expect broken_by_bos_guess("bo", "WARP", false) == ""
  expect broken_by_bos_guess("bo", "WARP", true).starts_with("every announcement")
  expect broken_by_bos_guess("bo", "WARM", false).starts_with("every announcement")
  expect broken_by_bos_guess("cy", "WARP", false).starts_with("only you add")
  expect broken_by_edit(
    "cy",
    bos_turn(),
    game => game.record_guess(1, Guess { rival: 0, is_right: false }, noon),
  ).contains("someone else's guess")
}

test "an unlisted word is put forward by its player, and played only by the host" {
  expect broken_by_edit("bo", bos_turn(), game => game.open_dispute("WOLD", noon)) == ""
  expect broken_by_edit("ann", bos_turn(), game => game.open_dispute("WOLD", noon))
    .contains("put a word forward")
  expect broken_by_edit(
    "ann",
    bos_wold_waiting(),
    game => game.climb(game.allow("WOLD", noon), all_warm, noon),
  ) == ""
  expect broken_by_edit("ann", bos_wold_waiting(), game => game.climb("CORD", all_warm, noon))
    .contains("needs the host")
  expect broken_by_edit(
    "bo",
    each(bos_turn(), bos_wold_waiting()),
    game => game.climb("WOLD", all_warm, noon),
  ).contains("needs the host")
}

test "nobody is skipped early, or bowed out by someone else" {
  expect broken_by_edit("cy", bos_turn(), game => game.skip(2, 1, noon + 2m))
    .contains("still have time")
  expect broken_by_edit("bo", bos_turn(), game => game.bow_out(1, noon)) == ""
  expect broken_by_edit("ann", bos_turn(), game => game.bow_out(2, noon))
    .contains("bow yourself out")
}

test "turns go round the table in order" {
  for seat in [0, 2] {
    expect broken_by_edit("ann", ready_lobby(), game => {
      game.begin(noon)
      force_turn(edit game, turn => { turn.seat = seat })
    }).contains("in order")
  }

  // After Bo's move it's Cy's turn, so it isn't Ann's, or Bo's again.
  for seat in [0, 1] {
    expect broken_by_edit("bo", bos_turn(), game => {
      game.climb("CORD", all_warm, noon)
      force_turn(edit game, turn => { turn.seat = seat })
    }).contains("in order")
  }
}

test "a game's pace never changes, and nor does the game that it's a rematch of" {
  expect broken_by_edit(
    "ann",
    each(ready_lobby(), bos_turn()),
    game => force_pace(edit game, :relaxed),
  ).contains("never change")
  expect broken_by_edit("ann", ready_lobby(), game => force_rematch_of(edit game, "other"))
    .contains("never change")
}

test "a turn may be skipped from the very moment that its time is up" {
  (early, late) = (noon + 2m - 1ms, noon + 2m)
  expect broken_by_edit("cy", bos_turn(), at: late, game => game.skip(2, 1, late)) == ""
  expect broken_by_edit("cy", bos_turn(), at: early, game => game.skip(2, 1, late))
    .contains("still have time")
}

test "a turn's clock starts with the turn, a rejection or a lapse, and nobody moves it" {
  later = noon + 1m
  expect broken_by_edit("bo", bos_turn(), at: later, game => game.climb("CORD", all_warm, later))
    == ""
  expect broken_by_edit("ann", bos_wold_waiting(), at: later, game => game.reject("WOLD", later))
    == ""

  // Each of these would leave the next player short of time.
  expect broken_by_edit("ann", ready_lobby(), at: later, game => game.begin(noon)).contains("clock")
  expect broken_by_edit("bo", bos_turn(), at: later, game => game.climb("CORD", all_warm, noon))
    .contains("clock")
  expect broken_by_edit("ann", bos_wold_waiting(), at: later, game => game.reject("WOLD", noon))
    .contains("clock")

  // A rival can't hurry Bo, and he can't buy time.
  (user_id, began) = each(("cy", noon - 2m), ("bo", later))
  expect broken_by_edit(user_id, bos_turn(), at: later, game => {
    force_turn(edit game, turn => { turn.began = began })
  }).contains("clock")
}

test "nobody ends a game without its cause, and so sees every word" {
  ending: Ending = each(:dead_end, :deserted, :reached([]), :reached([1]))
  sample = each(bos_turn(), bos_turn("ENVY"))
  expect broken_by_edit("bo", sample, game => force_phase(edit game, :over(ending)))
    .contains("five causes")
}

test "not even the host ends a game that hasn't started" {
  expect broken_by_edit("ann", ready_lobby(), game => force_phase(edit game, :over(:called_off)))
    .contains("five causes")
}

test "a game is deserted only once one player is left" {
  expect broken_by_edit("cy", bos_turn(), game => {
    game.bow_out(2, noon)
    force_phase(edit game, :over(:deserted))
  }).contains("five causes")
}

test "a dead end ends a game once its last player has passed, or has run out of time" {
  late = noon + 2m
  expect broken_by_edit("ann", ann_last_to_pass(), game => game.pass(0, "ENVY", noon)) == ""
  expect broken_by_edit("bo", ann_last_to_pass(), at: late, game => game.skip(1, 0, late)) == ""
  expect broken_by_edit("bo", ann_last_to_pass(), game => game.pass(0, "ENVY", noon))
    .contains("still have time")
}

test "you're stuck only once you've lost a turn at a dead end" {
  expect broken_by_edit("bo", bos_turn("ENVY"), game => game.pass(1, "ENVY", noon)) == ""
  expect broken_by_edit(
    "bo",
    bos_turn("ENVY"),
    game => force_turn(edit game, turn => turn.stuck.push(0)),
  ).contains("you're stuck only")
  expect broken_by_edit("bo", bos_turn("ENVY"), game => {
    game.pass(1, "ENVY", noon)
    force_turn(edit game, turn => turn.stuck.push(0))
  }).contains("you're stuck only")

  late = noon + 2m
  expect broken_by_edit("cy", bos_turn(), at: late, game => {
    game.skip(2, 1, late)
    force_turn(edit game, turn => turn.stuck.push(1))
  }).contains("you're stuck only")
}

test "you can pass only at a dead end" {
  expect broken_by_edit("bo", bos_turn(), game => force_turn(edit game, turn => { turn.seat = 2 }))
    .contains("pass only")
}

fn with_opinion(take game: Game, word: Word, opinion: Opinion) -> Game {
  game.give_opinion(word, opinion, noon)
  game
}

fn bos_wold_backed() -> Game { with_opinion(bos_wold_waiting(), "WOLD", backing(2)) }

fn bos_wold_lapsed() -> Game {
  var game = bos_wold_waiting()
  game.let_lapse("WOLD", noon + 2m)
  game
}

fn hosts_wolt_waiting() -> Game {
  disputing(started(ready_lobby(), moves: ["COLT", "BOLT"]), "WOLT")
}

fn hosts_wolt_opposed() -> Game {
  with_opinion(hosts_wolt_waiting(), "WOLT", Opinion { seat: 1, is_in_favor: false })
}

fn hosts_wolt_opposed_and_backed() -> Game {
  with_opinion(hosts_wolt_opposed(), "WOLT", backing(2))
}

fn force_dispute(edit game: Game, word: Word, opinions: List<Opinion> = []) {
  force_turn(edit game, turn => { turn.dispute = Dispute { word, opinions } })
}

fn clear_dispute(edit game: Game) {
  force_turn(edit game, turn => { turn.dispute = none })
}

fn backing(seat: Size) -> Opinion { Opinion { seat, is_in_favor: true } }

test "a dispute isn't handed on to the next player" {
  late = noon + 2m
  expect broken_by_edit("bo", bos_wold_waiting(), at: late, game => game.bow_out(1, late)) == ""
  expect broken_by_edit("bo", bos_wold_waiting(), at: late, game => {
    game.bow_out(1, late)
    force_dispute(edit game, "WOLD")
  }).contains("put a word forward")
}

test "a listed word isn't disputed, and nor is a rejected one" {
  expect broken_by_edit("bo", after_rejections(["WOLD"]), game => force_dispute(edit game, "XOLD"))
    == ""
  expect broken_by_edit(
    "bo",
    after_rejections(["WOLD"]),
    game => force_dispute(edit game, each("BOLD", "WOLD")),
  ).contains("isn't disputed")
}

test "a word that was rejected is never played" {
  expect broken_by_edit(
    "bo",
    after_rejections(["BOLD"]),
    game => game.climb("GOLD", all_warm, noon),
  ) == ""
  expect broken_by_edit("bo", after_rejections(["BOLD"]), game => {
    record = copy game.remarks
    force_remarks(edit game, [])
    game.climb("BOLD", all_warm, noon)
    force_remarks(edit game, record)
  }).contains("never played")
}

test "a rival gives their own opinion, and nobody else's" {
  objection = Opinion { seat: 2, is_in_favor: false }
  expect broken_by_edit("cy", each(bos_wold_waiting(), bos_wold_backed()), game => {
    game.give_opinion("WOLD", objection, noon)
  }) == ""

  for (user_id, sample, word, opinions) in [
    ("ann", hosts_wolt_waiting(), "WOLT", List.filled(1, backing(1))),  // The host speaks for Bo.
    ("ann", hosts_wolt_waiting(), "WOLT", List.filled(1, backing(0))),
    // Her next word comes ready backed.
    ("ann", hosts_wolt_waiting(), "XOLT", List.filled(1, backing(1))),
    ("ann", bos_wold_waiting(), "WOLD", List.filled(1, backing(0))),
    ("bo", bos_wold_waiting(), "WOLD", List.filled(1, backing(1))),
    ("bo", bos_turn(), "WOLD", List.filled(1, backing(2))),
    ("bo", bos_wold_backed(), "WOLD", List<Opinion>()),
  ] {
    expect broken_by_edit(user_id, sample, game => {
      force_dispute(edit game, Word(word), opinions: opinions)
    }).contains("their own opinion")
  }
}

test "only the host rules, and only on the word that's in dispute" {
  expect broken_by_edit("ann", bos_wold_waiting(), game => game.reject("WOLD", noon)) == ""
  expect broken_by_edit(each("bo", "cy"), bos_wold_waiting(), game => game.reject("WOLD", noon))
    .starts_with("only the host rules")

  // This would ban a word that nobody has tried.
  expect broken_by_edit("ann", each(bos_turn(), bos_wold_waiting()), game => {
    clear_dispute(edit game)
    force_remark(edit game, 0, :rejected("XOLD"))
  }).starts_with("only the host rules")
}

test "a ruling takes effect" {
  expect broken_by_edit("ann", bos_wold_waiting(), game => {
    force_remark(edit game, 0, each(:allowed("WOLD"), :rejected("WOLD")))
  }).starts_with("only the host rules")
}

test "the host doesn't rule on their own word before a rival's say" {
  expect broken_by_edit("ann", hosts_wolt_waiting(), game => force_allow(edit game, "WOLT"))
    .contains("after a rival's say")

  expect broken_by_edit("ann", hosts_wolt_waiting(), game => {
    force_remark(edit game, 0, :rejected("WOLT"))
    clear_dispute(edit game)
  }).contains("after a rival's say")
}

fn force_allow(edit game: Game, word: Word) {
  force_remark(edit game, 0, :allowed(word))
  game.climb(word, all_warm, noon)
}

test "the host's disputed word is played only if it's backed" {
  expect broken_by_edit(
    "ann",
    hosts_wolt_opposed_and_backed(),
    game => force_allow(edit game, "WOLT"),
  ) == ""
  expect broken_by_edit("ann", hosts_wolt_opposed(), game => force_allow(edit game, "WOLT"))
    .contains("backed")
  expect broken_by_edit("ann", hosts_wolt_opposed(), game => game.reject("WOLT", noon)) == ""
}

test "it takes a ruling to play a disputed word, and that or a lapse to clear another's" {
  expect broken_by_edit("bo", bos_wold_waiting(), game => game.take_back(1, "WOLD", noon)) == ""
  expect broken_by_edit(each("ann", "cy"), bos_wold_waiting(), game => clear_dispute(edit game))
    .contains("takes a ruling")
  expect broken_by_edit("ann", bos_wold_waiting(), game => game.climb("WOLD", all_warm, noon))
    .contains("takes a ruling")
  expect broken_by_edit("ann", hosts_wolt_waiting(), game => game.climb("WOLT", all_warm, noon))
    .contains("takes a ruling")
}

test "nobody loses a turn while their word waits for a ruling" {
  late = noon + 2m
  expect broken_by_edit("ann", bos_turn(), at: late, game => game.skip(0, 1, late)) == ""
  expect broken_by_edit("ann", hosts_wolt_waiting(), game => game.bow_out(0, noon)) == ""
  expect broken_by_edit(
    each("ann", "cy"),
    each(bos_wold_waiting(), bos_wold_backed()),
    at: late,
    game => {
      clear_dispute(edit game)
      game.skip(2, 1, late)
    },
  ).contains("their word waits")
}

test "a word is put forward only in time, and not after a lapse" {
  late = noon + 2m
  expect broken_by_edit("bo", bos_turn(), at: late - 1ms, game => force_dispute(edit game, "WOLD"))
    == ""
  expect broken_by_edit("bo", bos_turn(), at: late, game => force_dispute(edit game, "WOLD"))
    .contains("only in time")
  expect broken_by_edit("bo", bos_wold_lapsed(), at: late, game => force_dispute(edit game, "XOLD"))
    .contains("not after a lapse")
}

test "a word lapses only when time is up, and gives its player a fresh clock" {
  (user_id, late) = (each("ann", "bo", "cy"), noon + 2m)
  expect broken_by_edit(user_id, bos_wold_waiting(), at: late, game => game.let_lapse("WOLD", late))
    == ""
  expect broken_by_edit(user_id, bos_wold_waiting(), at: late - 1ms, game => {
    game.let_lapse("WOLD", late)
    force_turn(edit game, turn => { turn.began = late - 1ms })
  }).contains("lapses only when")

  expect broken_by_edit(user_id, bos_wold_waiting(), at: late, game => {
    game.let_lapse("WOLD", late)
    force_turn(edit game, turn => { turn.began = noon })
  }).contains("clock")

  // This would buy time with no word waiting.
  expect broken_by_edit(user_id, bos_turn(), at: late, game => {
    force_dispute(edit game, "WOLD")
    game.let_lapse("WOLD", late)
  }).contains("lapses only when")
}

test "a lapse counts for the rest of its turn alone" {
  late = noon + 2m
  expect broken_by_edit("bo", each(bos_turn(), bos_wold_lapsed()), game => {
    force_turn(edit game, turn => { turn.has_had_lapse = not turn.has_had_lapse })
  }).contains("a lapse counts")

  expect broken_by_edit("bo", bos_wold_lapsed(), at: late, game => {
    game.climb("CORD", all_warm, late)
    force_turn(edit game, turn => { turn.has_had_lapse = true })
  }).contains("a lapse counts")
}

test "no ruling, pass or guess is erased or altered" {
  skipped = Remark { seat: 1, event: :skipped, after_rungs: 0 }
  remarks = List.filled(each(0, 1, 2), skipped)
  expect broken_by_edit(
    "ann",
    each(after_rejections(["WOLD"]), ann_last_to_pass(), cy_missed_and_bowed_out()),
    game => { force_remarks(edit game, remarks) },
  ).contains("never rewritten")
}

test "someone who has bowed out doesn't come back, or guess" {
  expect broken_by_edit("cy", cy_missed_and_bowed_out(), game => {
    force_player(edit game, 2, player => { player.has_bowed_out = false })
  }).contains("never rewritten")

  expect broken_by_edit("cy", cy_missed_and_bowed_out(), game => {
    force_player(edit game, 2, player => player.guesses.push(Guess { rival: 0, is_right: false }))
  }).contains("no more guesses")
}

test "nothing that didn't happen is put on record" {
  event: Event = each(:passed, :skipped, :bowed_out, :guessed(Guess { rival: 0, is_right: true }))
  expect broken_by_edit(each("bo", "cy"), bos_turn(), game => force_remark(edit game, 1, event))
    .contains("what happened")
}

test "a lost turn is put on record as what it was" {
  late = noon + 2m
  expect broken_by_edit("cy", bos_turn(), at: late, game => {
    game.skip(2, 1, late)
    force_remarks(edit game, [])
  }).contains("what happened")

  expect broken_by_edit("cy", bos_turn("ENVY"), at: late, game => game.pass(1, "ENVY", late))
    .contains("what happened")
  expect broken_by_edit("bo", bos_turn("ENVY"), at: late, game => game.skip(2, 1, late))
    .contains("what happened")
}

test "each guess has one word, which is never rewritten" {
  tried: List<Word> = each([], ["HEAP"], ["HEAT", "HEAP"])
  expect broken_rule(
    "cy",
    saved(cy_missed_and_bowed_out()),
    current => set_guessed_words(edit current, "game", "cy", tried),
  ).contains("has one word")
}

test "only a new starting word takes a seated rival's destination away" {
  expect broken_rule(
    each("ann", "bo"),
    saved(ready_lobby()),
    current => current.destinations.remove(("game", "cy")),
  ).contains("destination away")
}

test "a player is ready just if their destination is saved" {
  rule = "a player is ready just if"
  expect broken_rule(
    "cy",
    saved(ready_lobby()),
    current => current.destinations.remove(("game", "cy")),
  ).starts_with(rule)
  expect broken_rule(
    "di",
    saved(ready_lobby()),
    current => set_destination(edit current, "game", "di", "WARM"),
  ).starts_with(rule)
  expect broken_by_edit("cy", ready_lobby(), game => game.unseat("cy", noon)).starts_with(rule)
  expect broken_rule("ann", saved(ready_lobby()), current => current.games.remove("game"))
    .starts_with(rule)
  expect broken_by_edit("di", ready_lobby(), game => {
    game.join("di", noon)
    game.accept_destination(3, "WARM", noon)
  }).starts_with(rule)

  expect broken_by_edit("bo", ready_lobby(), game => {
    force_player(edit game, 2, player => { player.is_ready = false })
  }).starts_with(rule)
}

test "you seat only yourself, and nobody changes places" {
  expect broken_by_edit(each("ann", "bo"), ready_lobby(), game => game.join("di", noon))
    .contains("seat only yourself")
  expect broken_by_edit("cy", ready_lobby(), game => swap_seats(edit game, 1, 2))
    .contains("changes places")
}

fn lobby_barring_di() -> Game {
  var game = ready_lobby()
  game.join("di", noon)
  game.remove("di", noon)
  game
}

test "a lobby bars just those who were removed from it" {
  rule = "a lobby bars just"
  expect broken_by_edit("ann", ready_lobby(), game => game.unseat("cy", noon)).starts_with(rule)
  expect broken_by_edit("cy", ready_lobby(), game => game.remove("cy", noon)).starts_with(rule)
  expect broken_by_edit("ann", ready_lobby(), game => force_barred(edit game, ["di"]))
    .starts_with(rule)
  expect broken_by_edit("ann", lobby_barring_di(), game => force_barred(edit game, []))
    .starts_with(rule)
  var fresh = Game("ann", "COLD", :quick, noon)
  force_barred(edit fresh, ["di"])
  expect broken_rule("ann", State {}, current => current.games.put("new", fresh)).starts_with(rule)
}

test "nobody who is barred gets a seat" {
  expect broken_by_edit("ed", lobby_barring_di(), game => game.join("ed", noon)) == ""
  expect broken_by_edit("di", lobby_barring_di(), game => {
    force_barred(edit game, [])
    game.join("di", noon)
    force_barred(edit game, ["di"])
  }).starts_with("nobody who is barred")
}

test "a rematch is of a game that has finished" {
  var rematch = Game("ann", "COLD", :quick, noon)
  rematch.join("bo", noon)
  force_rematch_of(edit rematch, "game")
  expect broken_rule("ann", saved(bos_turn()), current => current.games.put("new", rematch))
    .contains("only for their rematch")
}

fn add_flint(edit current: State) {
  edit_game(edit current, game => game.add_computer("flint", noon))
  set_destination(edit current, "game", "flint", "MINT")
}

test "only the host adds a computer, and no seat changes its kind" {
  rule = "only the host adds a computer"
  expect broken_rule("ann", saved(lobby_with_ember()), current => add_flint(edit current)) == ""
  expect broken_rule(
    each("bo", "ember", "flint"),
    saved(lobby_with_ember()),
    current => add_flint(edit current),
  ).starts_with(rule)
  for (seat, computer) in [(1, some(Computer.flint)), (3, some(Computer.flint)), (3, none)] {
    expect broken_by_edit("ann", lobby_with_ember(), game => {
      force_player(edit game, seat, player => { player.computer = computer })
    }).starts_with(rule)
  }
}

test "a computer draws just for a new seat or starting word, by the same rules as a person" {
  expect broken_rule(each("ann", "ember"), saved(lobby_with_ember()), current => {
    set_destination(edit current, "game", "ember", "HEAT")
  }).contains("a computer draws just")

  (word, rule) = each(("HEAD", "shares no position"), ("QXZJ", "only a listed word"))
  expect broken_rule("ann", saved(lobby_with_ember()), current => {
    add_flint(edit current)
    set_destination(edit current, "game", "flint", Word(word))
  }).contains(rule)
}

test "a computer that's removed isn't barred" {
  expect broken_by_edit("ann", lobby_with_ember(), game => {
    game.remove("ember", noon)
    force_barred(edit game, ["ember"])
  }).starts_with("a lobby bars just")
}

test "a rematch seats a computer as the one that it was" {
  for (computer, rule) in [
    (some(Computer.ember), ""),
    (some(Computer.flint), "a new game seats others only for their rematch"),
    (none, "a new game seats others only for their rematch"),
  ] {
    finished = called_off_with_ember()
    expect broken_rule("bo", saved(finished), current => {
      var rematch = finished.rematch("game", "bo", "COLD", :quick, noon)
      force_player(edit rematch, 3, player => { player.computer = computer })
      current.games.put("new", rematch)
      set_destination(edit current, "new", "ember", "MINT")
    }) == rule
  }
}

test "no word is put forward if the host is the only person" {
  expect broken_by_edit("ann", lone_hosts_turn(), game => force_dispute(edit game, "WOLT"))
    .contains("the only person")
}

test "a game with computers is deserted only once no person is in the race" {
  expect broken_by_edit(
    "ann",
    each(embers_turn(), lone_hosts_turn()),
    game => game.bow_out(0, noon),
  ) == ""
  expect broken_by_edit("ann", lone_hosts_turn(), game => force_phase(edit game, :over(:deserted)))
    .contains("five causes")
}

fn embers_turn_among_people() -> Game { started(lobby_with_ember(), moves: ["COLT", "BOLT"]) }

test "a computer only guesses, moves or passes, two seconds into its turn" {
  (rule, due, late) = ("a computer only", noon + 2s, noon + 2m)
  expect broken_by_edit("ember", embers_turn(), at: due, game => game.climb("CORD", all_warm, due))
    == ""
  early = due - 1ms
  expect broken_by_edit(
    "ember",
    embers_turn(),
    at: early,
    game => game.climb("CORD", all_warm, early),
  ).starts_with(rule)
  expect broken_by_edit("flint", embers_turn(), at: late, game => game.skip(2, 1, late))
    .starts_with(rule)
  expect broken_rule("flint", saved(embers_turn()), at: due, current => {
    edit_game(edit current, game => game.record_guess(2, Guess { rival: 0, is_right: false }, due))
    set_guessed_words(edit current, "game", "flint", ["HEAT"])
  }).starts_with(rule)

  expect broken_by_edit(
    "ember",
    disputing(started(lobby_with_ember()), "WOLD"),
    at: due,
    game => game.give_opinion("WOLD", backing(3), due),
  ).starts_with(rule)
  expect broken_by_edit(
    "ember",
    disputing(started(lobby_with_ember()), "WOLD"),
    at: late,
    game => game.let_lapse("WOLD", late),
  ).starts_with(rule)
  expect broken_by_edit(
    "ember",
    embers_turn_among_people(),
    at: due,
    game => force_dispute(edit game, "WOLT"),
  ).starts_with(rule)
}

test "nobody moves for a computer, and it's held to the truth like anyone" {
  due = noon + 2s
  (user_id, rule) =
    each(("ann", "whose turn it is"), ("flint", "whose turn it is"), ("", "a stranger"))
  expect broken_by_edit(user_id, embers_turn(), at: due, game => game.climb("CORD", all_warm, due))
    .contains(rule)

  expect broken_by_edit("ember", embers_turn(), at: due, game => game.climb("WOLD", all_warm, due))
    .contains("needs the host")
  expect broken_by_edit("ember", embers_turn(), at: due, game => {
    game.climb("CORD", ["WARM", "BAKE", "WARM"], due)
  }).starts_with("every announcement")
}
