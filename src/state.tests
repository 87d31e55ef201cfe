// These tests break each rule in `State.rules` on purpose. The mutations never do, so nothing else
// would notice if a rule were weakened or removed.
import ./game {
  Computer, Dispute, Ending, Event, Guess, Opinion, Remark, force_barred, force_pace, force_phase,
  force_player, force_remark, force_remarks, force_rematch_of, force_start, force_turn, swap_seats,
}

const noon = Moment.epoch()

const all_warm: List<Word> = ["WARM", "WARM", "WARM"]

// Ann hosts each game for Bo and Cy, and everyone has picked WARM.
// - "lobby", "started", "disputed" and "close" begin at COLD. Once they've started it's Bo's turn.
//   In one he has put WOLD forward, and in another he could play WARM.
// - "barring" is "lobby" once Ann has removed Di.
// - "mixed" is "lobby" once Ann has added a computer, whose id is "ember". Once that has
//   started, Bo has put WOLD forward in "watched", it's Ember's turn at BOLT in "reached", and Ann
//   has called it off in "finished".
// - "backed" is "disputed" once Cy has backed WOLD, and "rejected" is once Ann has rejected it.
//   "lapsed" is "disputed" once WOLD has lapsed, two minutes on.
// - In "grown", Ann rejected BOLD before it was added to the list.
// - In "hosts", Ann has put a word of her own forward, which is WOLT. In "opposed" Bo has objected
//   to it, and in "split" Cy has also backed it.
// - In "quit", Cy has missed Bo's word with HEAT, and then bowed out.
// - "stuck" and "last" are at ENVY, a dead end. It's Bo's turn in one, and in the other everyone
//   but Ann has passed.
// - In "embers" and "alone", Ann's only rivals are the computers "ember" and "flint". It's Ember's
//   turn at COLD in one, and hers at BOLT in the other.
fn sample_state() -> State {
  var sample = State {}, game = ready_lobby("COLD")
  add_game(edit sample, "lobby", game)
  var barring = copy game
  barring.join("di", noon)
  barring.remove("di", noon)
  add_game(edit sample, "barring", barring)
  var mixed = copy game
  mixed.add_computer("ember", noon)
  add_game(edit sample, "mixed", mixed)
  mixed.begin(noon)
  var watched = copy mixed, reached = copy mixed
  watched.open_dispute("WOLD", noon)
  add_game(edit sample, "watched", watched)
  for word in ["COLT", "BOLT"] { reached.climb(word, all_warm + ["WARM"], noon) }
  add_game(edit sample, "reached", reached)
  mixed.call_off(noon)
  add_game(edit sample, "finished", mixed)
  game.begin(noon)
  add_game(edit sample, "started", game)
  var disputed = copy game
  disputed.open_dispute("WOLD", noon)
  add_game(edit sample, "disputed", disputed)
  var lapsed = copy disputed
  lapsed.let_lapse("WOLD", noon + 2m)
  add_game(edit sample, "lapsed", lapsed)
  disputed.give_opinion("WOLD", Opinion { seat: 2, is_in_favor: true }, noon)
  add_game(edit sample, "backed", disputed)
  disputed.reject("WOLD", noon)
  add_game(edit sample, "rejected", disputed)
  var grown = copy game
  grown.open_dispute("BOLD", noon)
  grown.reject("BOLD", noon)
  add_game(edit sample, "grown", grown)
  var hosts = copy game
  for word in ["COLT", "BOLT"] { hosts.climb(word, all_warm, noon) }
  hosts.open_dispute("WOLT", noon)
  add_game(edit sample, "hosts", hosts)
  hosts.give_opinion("WOLT", Opinion { seat: 1, is_in_favor: false }, noon)
  add_game(edit sample, "opposed", hosts)
  hosts.give_opinion("WOLT", Opinion { seat: 2, is_in_favor: true }, noon)
  add_game(edit sample, "split", hosts)
  var quit = copy game
  quit.record_guess(2, Guess { rival: 1, is_right: false }, noon)
  quit.bow_out(2, noon)
  add_game(edit sample, "quit", quit)
  set_guessed_words(edit sample, "quit", "cy", ["HEAT"])
  for word in ["CORD", "CARD", "WARD"] { game.climb(word, all_warm, noon) }
  add_game(edit sample, "close", game)

  var alone = Game("ann", "COLD", :quick, noon)
  alone.accept_destination(0, "WARM", noon)
  for id in ["ember", "flint"] { alone.add_computer(id, noon) }
  alone.begin(noon)
  add_game(edit sample, "embers", alone)
  for word in ["COLT", "BOLT"] { alone.climb(word, all_warm, noon) }
  add_game(edit sample, "alone", alone)

  var stuck = ready_lobby("ENVY")
  stuck.begin(noon)
  add_game(edit sample, "stuck", stuck)
  for seat in [1, 2] { stuck.pass(seat, "ENVY", noon) }
  add_game(edit sample, "last", stuck)
  sample
}

fn ready_lobby(start: Word) -> Game {
  var game = Game("ann", start, :quick, noon)
  for seat, id in ["ann", "bo", "cy"] {
    game.join(id, noon)
    game.accept_destination(seat, "WARM", noon)
  }

  game
}

fn add_game(edit current: State, game_id: Str, game: Game) {
  current.games.insert(game_id, game)
  for player in game.players {
    set_destination(edit current, game_id, player.user_id, "WARM")
  }
}

fn set_destination(edit current: State, game_id: Str, owner_id: Str, word: Word) {
  current.destinations.put((game_id, owner_id), Private(owner_id, Destination { word }))
}

fn set_guessed_words(edit current: State, game_id: Str, owner_id: Str, tried: List<Word>) {
  current.guessed_words.put((game_id, owner_id), Private(owner_id, GuessedWords { words: tried }))
}

// Returns the name of the rule that stops `user_id` from making this edit, or "" if none does.
fn broken_rule<E>(
  user_id: Str,
  role: Int = 0,
  at: Moment = noon,
  make_edit: fn(edit State) fails E,
) -> Text {
  before = sample_state()
  var after = copy before, tx = saved_state.fake_tx(user_id, at, role)
  make_edit(edit after)
  saved_state.run_rules(before, after, edit tx)
  if tx.broken_rule is some(rule) { "{rule.text()}" } else { "" }
}

fn broken_by_edit<E>(
  user_id: Str,
  game_id: Str,
  at: Moment = noon,
  make_edit: fn(edit Game) fails E,
) -> Text {
  broken_rule(user_id, at: at, current => edit_game(edit current, game_id, make_edit))
}

fn edit_game<E>(edit current: State, game_id: Str, make_edit: fn(edit Game) fails E) {
  var game = current.games.get(game_id) else panic("the sample has that game")
  make_edit(edit game)
  current.games.put(game_id, game)
}

test "only staff can set someone else's name" {
  expect broken_rule("ann", current => current.names.put("ann", "Ann")) == ""
  expect broken_rule("bo", current => current.names.put("ann", "Ann")).starts_with("only staff")
  expect broken_rule("bo", Role.staff.rank(), current => current.names.put("ann", "Ann")) == ""
}

test "a new name has something visible" {
  expect broken_rule("ann", current => current.names.put("ann", "\u{200e}")).contains("visible")
}

test "only its host opens or deletes a game, and only as a lobby" {
  (anns_game, rule) = (Game("ann", "COLD", :quick, noon), "only its host opens or deletes")
  expect broken_rule("ann", current => current.games.put("new", anns_game)) == ""
  expect broken_rule("bo", current => current.games.put("new", anns_game)).starts_with(rule)
  expect broken_rule("ann", current => {
    current.games.remove("lobby")
    for id in ["ann", "bo", "cy"] { current.destinations.remove(("lobby", id)) }
  }) == ""

  expect broken_rule("bo", current => current.games.remove("lobby")).starts_with(rule)
  expect broken_rule("ann", current => current.games.remove("started")).starts_with(rule)
}

test "a new game seats others only for their rematch" {
  var crowded = Game("ann", "COLD", :quick, noon)
  crowded.join("bo", noon)
  expect broken_rule("ann", current => current.games.put("new", crowded))
    .contains("only for their rematch")
}

test "all that a stranger can do to a game is join it" {
  expect broken_by_edit("di", "lobby", game => game.join("di", noon)) == ""
  expect broken_by_edit("di", "lobby", game => game.join("ed", noon)).contains("a stranger")
}

test "only the host starts a game, calls it off or removes someone" {
  expect broken_by_edit("ann", "started", game => game.call_off(noon)) == ""
  expect broken_by_edit("bo", "started", game => game.call_off(noon)).starts_with("only the host")
  expect broken_by_edit("ann", "lobby", game => game.begin(noon)) == ""
  expect broken_by_edit("bo", "lobby", game => game.begin(noon)).starts_with("only the host")
  user_id = each("ann", "cy")
  expect broken_rule(user_id, current => {
    edit_game(edit current, "lobby", game => {
      if user_id == "cy" { game.unseat("cy", noon) } else { game.remove("cy", noon) }
    })

    current.destinations.remove(("lobby", "cy"))
  }) == ""

  expect broken_by_edit("bo", "lobby", game => game.unseat("cy", noon)).starts_with("only the host")
}

// Changes the word of the lobby "mixed" to MILD, and clears the destinations of these people.
fn change_start(edit current: State, cleared: [Str]) {
  edit_game(edit current, "mixed", game => {
    force_start(edit game, "MILD")
    for seat, id in ["ann", "bo", "cy"] {
      force_player(edit game, seat, player => { player.is_ready = not cleared.has(id) })
    }
  })

  for id in cleared { current.destinations.remove(("mixed", id)) }
  set_destination(edit current, "mixed", "ember", "HEAT")
}

test "a new starting word clears every person's destination, and lets a computer draw again" {
  expect broken_rule("ann", current => change_start(edit current, ["ann", "bo", "cy"])) == ""
  expect broken_rule(
    "ann",
    current => change_start(edit current, each(["ann", "bo"], ["bo", "cy"])),
  ).contains("clears every person's")

  // It doesn't let the host choose for a person, or reach into another lobby.
  (game_id, owner_id) = each(("mixed", "bo"), ("lobby", "bo"))
  expect broken_rule("ann", current => {
    change_start(edit current, ["ann", "bo", "cy"])
    set_destination(edit current, game_id, owner_id, "HEAT")
  }).starts_with("only you choose")

  expect broken_rule("ann", current => {
    change_start(edit current, ["ann", "bo", "cy"])
    current.destinations.remove(("lobby", "bo"))
  }).contains("destination away")
}

test "only the host changes the starting word, and only in the lobby" {
  rule = "only the host changes the starting word"
  (user_id, game_id) =
    each(("bo", "lobby"), ("ember", "mixed"), ("ann", "started"), ("ann", "finished"))
  expect broken_by_edit(user_id, game_id, game => force_start(edit game, "MILD")).starts_with(rule)
  expect broken_by_edit("ann", "lobby", game => {
    force_start(edit game, "MILD")
    game.begin(noon)
  }).starts_with(rule)
}

test "a new starting word leaves the seats as they were" {
  is_removing = each(false, true)
  expect broken_by_edit("ann", "lobby", game => {
    force_start(edit game, "MILD")
    if is_removing { game.remove("cy", noon) } else { swap_seats(edit game, 1, 2) }
  }).contains("leaves the seats")
}

test "a new starting word shares no position with a destination" {
  expect broken_by_edit("ann", "lobby", game => force_start(edit game, "CORD"))
    .starts_with("a new starting word shares no position")
}

test "a game that has started never reopens" {
  reopened = Game("ann", "COLD", :quick, noon)
  expect broken_rule("ann", current => current.games.put("started", reopened)).contains("reopens")
}

test "only you choose your destination, from those that share no position, until the start" {
  expect broken_rule("bo", current => set_destination(edit current, "lobby", "bo", "HEAT")) == ""
  expect broken_rule("ann", current => set_destination(edit current, "lobby", "bo", "HEAT"))
    .starts_with("only you choose")
  expect broken_rule("bo", current => set_destination(edit current, "lobby", "bo", "HEAD"))
    .contains("shares no position")
  expect broken_rule("bo", current => set_destination(edit current, "started", "bo", "HEAT"))
    .contains("locked")
  expect broken_rule("bo", current => current.destinations.remove(("started", "bo")))
    .contains("locked")
}

test "only a listed word is picked as a destination" {
  expect broken_rule("bo", current => set_destination(edit current, "lobby", "bo", "QXZJ"))
    .starts_with("only a listed word")
}

test "only the player whose turn it is can move, and only once" {
  expect broken_by_edit("bo", "started", game => game.climb("CORD", all_warm, noon)) == ""
  expect broken_by_edit(each("ann", "cy"), "started", game => game.climb("CORD", all_warm, noon))
    .contains("whose turn it is")
  expect broken_by_edit("bo", "started", game => {
    for word in ["BOLD", "BOLT"] { game.climb(word, all_warm, noon) }
  }).contains("whose turn it is")
}

test "every announcement is true, and so is every win" {
  expect broken_by_edit("bo", "close", game => game.climb("WARM", all_warm, noon)) == ""
  expect broken_by_edit("bo", "started", game => game.climb("CORD", ["WARM", "BAKE", "WARM"], noon))
    .starts_with("every announcement")

  // Cy gets warmer either way, but would miss the win.
  expect broken_by_edit("bo", "close", game => game.climb("WARM", ["WARM", "WARM", "FARM"], noon))
    .starts_with("every announcement")
}

test "what's been played is never rewritten" {
  expect broken_rule("ann", current => {
    current.games.put("close", current.games.get("started") else panic("the sample has that game"))
  }).contains("never rewritten")
}

// Records a guess of Bo's at Cy's word, without asking the referee.
fn force_guess(edit current: State, word: Word, is_right: Bool) {
  var game = current.games.get("started") else panic("the sample has that game")
  game.record_guess(1, Guess { rival: 2, is_right }, noon)
  current.games.put("started", game)
  set_guessed_words(edit current, "started", "bo", [word])
}

test "a guess is judged truly, and only its player can make it" {
  expect broken_rule("bo", current => force_guess(edit current, "WARM", true)) == ""
  expect broken_rule("bo", current => force_guess(edit current, "WARP", false)) == ""
  expect broken_rule("bo", current => force_guess(edit current, "WARP", true))
    .starts_with("every announcement")
  expect broken_rule("bo", current => force_guess(edit current, "WARM", false))
    .starts_with("every announcement")
  expect broken_rule("cy", current => force_guess(edit current, "WARP", false))
    .starts_with("only you add")
  expect broken_by_edit(
    "cy",
    "started",
    game => game.record_guess(1, Guess { rival: 0, is_right: false }, noon),
  ).contains("someone else's guess")
}

test "an unlisted word is put forward by its player, and played only by the host" {
  expect broken_by_edit("bo", "started", game => game.open_dispute("WOLD", noon)) == ""
  expect broken_by_edit("ann", "started", game => game.open_dispute("WOLD", noon))
    .contains("put a word forward")
  expect broken_by_edit(
    "ann",
    "disputed",
    game => game.climb(game.allow("WOLD", noon), all_warm, noon),
  ) == ""
  expect broken_by_edit("ann", "disputed", game => game.climb("CORD", all_warm, noon))
    .contains("needs the host")
  expect broken_by_edit(
    "bo",
    each("started", "disputed"),
    game => game.climb("WOLD", all_warm, noon),
  ).contains("needs the host")
}

test "nobody is skipped early, or bowed out by someone else" {
  expect broken_by_edit("cy", "started", game => game.skip(2, 1, noon + 2m))
    .contains("still have time")
  expect broken_by_edit("bo", "started", game => game.bow_out(1, noon)) == ""
  expect broken_by_edit("ann", "started", game => game.bow_out(2, noon))
    .contains("bow yourself out")
}

test "turns go round the table in order" {
  for seat in [0, 2] {
    expect broken_by_edit("ann", "lobby", game => {
      game.begin(noon)
      force_turn(edit game, turn => { turn.seat = seat })
    }).contains("in order")
  }

  // After Bo's move it's Cy's turn, so it isn't Ann's, or Bo's again.
  for seat in [0, 1] {
    expect broken_by_edit("bo", "started", game => {
      game.climb("CORD", all_warm, noon)
      force_turn(edit game, turn => { turn.seat = seat })
    }).contains("in order")
  }
}

test "a game's pace never changes, and nor does the game that it's a rematch of" {
  expect broken_by_edit("ann", each("lobby", "started"), game => force_pace(edit game, :relaxed))
    .contains("never change")
  expect broken_by_edit("ann", "lobby", game => force_rematch_of(edit game, "close"))
    .contains("never change")
}

test "a turn may be skipped from the very moment that its time is up" {
  (early, late) = (noon + 2m - 1ms, noon + 2m)
  expect broken_by_edit("cy", "started", at: late, game => game.skip(2, 1, late)) == ""
  expect broken_by_edit("cy", "started", at: early, game => game.skip(2, 1, late))
    .contains("still have time")
}

test "a turn's clock starts with the turn, a rejection or a lapse, and nobody moves it" {
  later = noon + 1m
  expect broken_by_edit("bo", "started", at: later, game => game.climb("CORD", all_warm, later))
    == ""
  expect broken_by_edit("ann", "disputed", at: later, game => game.reject("WOLD", later)) == ""

  // Each of these would leave the next player short of time.
  expect broken_by_edit("ann", "lobby", at: later, game => game.begin(noon)).contains("clock")
  expect broken_by_edit("bo", "started", at: later, game => game.climb("CORD", all_warm, noon))
    .contains("clock")
  expect broken_by_edit("ann", "disputed", at: later, game => game.reject("WOLD", noon))
    .contains("clock")

  // A rival can't hurry Bo, and he can't buy time.
  (user_id, began) = each(("cy", noon - 2m), ("bo", later))
  expect broken_by_edit(user_id, "started", at: later, game => {
    force_turn(edit game, turn => { turn.began = began })
  }).contains("clock")
}

test "nobody ends a game without its cause, and so sees every word" {
  ending: Ending = each(:dead_end, :deserted, :reached([]), :reached([1]))
  game_id = each("started", "stuck")
  expect broken_by_edit("bo", game_id, game => force_phase(edit game, :over(ending)))
    .contains("five causes")
}

test "not even the host ends a game that hasn't started" {
  expect broken_by_edit("ann", "lobby", game => force_phase(edit game, :over(:called_off)))
    .contains("five causes")
}

test "a game is deserted only once one player is left" {
  expect broken_by_edit("cy", "started", game => {
    game.bow_out(2, noon)
    force_phase(edit game, :over(:deserted))
  }).contains("five causes")
}

test "a dead end ends a game once its last player has passed, or has run out of time" {
  late = noon + 2m
  expect broken_by_edit("ann", "last", game => game.pass(0, "ENVY", noon)) == ""
  expect broken_by_edit("bo", "last", at: late, game => game.skip(1, 0, late)) == ""
  expect broken_by_edit("bo", "last", game => game.pass(0, "ENVY", noon))
    .contains("still have time")
}

test "you're stuck only once you've lost a turn at a dead end" {
  expect broken_by_edit("bo", "stuck", game => game.pass(1, "ENVY", noon)) == ""
  expect broken_by_edit("bo", "stuck", game => force_turn(edit game, turn => turn.stuck.push(0)))
    .contains("you're stuck only")
  expect broken_by_edit("bo", "stuck", game => {
    game.pass(1, "ENVY", noon)
    force_turn(edit game, turn => turn.stuck.push(0))
  }).contains("you're stuck only")

  late = noon + 2m
  expect broken_by_edit("cy", "started", at: late, game => {
    game.skip(2, 1, late)
    force_turn(edit game, turn => turn.stuck.push(1))
  }).contains("you're stuck only")
}

test "you can pass only at a dead end" {
  expect broken_by_edit("bo", "started", game => force_turn(edit game, turn => { turn.seat = 2 }))
    .contains("pass only")
}

fn force_dispute(edit game: Game, word: Word, opinions: List<Opinion> = []) {
  force_turn(edit game, turn => { turn.dispute = Dispute { word, opinions } })
}

fn clear_dispute(edit game: Game) {
  force_turn(edit game, turn => { turn.dispute = none })
}

fn backing(seat: Size) -> Opinion { Opinion { seat, is_in_favor: true } }

test "a dispute isn't handed on to the next player" {
  late = noon + 2m
  expect broken_by_edit("bo", "disputed", at: late, game => game.bow_out(1, late)) == ""
  expect broken_by_edit("bo", "disputed", at: late, game => {
    game.bow_out(1, late)
    force_dispute(edit game, "WOLD")
  }).contains("put a word forward")
}

test "a listed word isn't disputed, and nor is a rejected one" {
  expect broken_by_edit("bo", "rejected", game => force_dispute(edit game, "XOLD")) == ""
  expect broken_by_edit("bo", "rejected", game => force_dispute(edit game, each("BOLD", "WOLD")))
    .contains("isn't disputed")
}

test "a word that was rejected is never played" {
  expect broken_by_edit("bo", "grown", game => game.climb("GOLD", all_warm, noon)) == ""
  expect broken_by_edit("bo", "grown", game => {
    record = copy game.remarks
    force_remarks(edit game, [])
    game.climb("BOLD", all_warm, noon)
    force_remarks(edit game, record)
  }).contains("never played")
}

test "a rival gives their own opinion, and nobody else's" {
  objection = Opinion { seat: 2, is_in_favor: false }
  expect broken_by_edit("cy", each("disputed", "backed"), game => {
    game.give_opinion("WOLD", objection, noon)
  }) == ""

  for (user_id, game_id, word, opinions) in [
    ("ann", "hosts", "WOLT", List.filled(1, backing(1))),  // The host speaks for Bo.
    ("ann", "hosts", "WOLT", List.filled(1, backing(0))),
    ("ann", "hosts", "XOLT", List.filled(1, backing(1))),  // Her next word comes ready backed.
    ("ann", "disputed", "WOLD", List.filled(1, backing(0))),
    ("bo", "disputed", "WOLD", List.filled(1, backing(1))),
    ("bo", "started", "WOLD", List.filled(1, backing(2))),
    ("bo", "backed", "WOLD", List<Opinion>()),
  ] {
    expect broken_by_edit(user_id, game_id, game => {
      force_dispute(edit game, Word(word), opinions: opinions)
    }).contains("their own opinion")
  }
}

test "only the host rules, and only on the word that's in dispute" {
  expect broken_by_edit("ann", "disputed", game => game.reject("WOLD", noon)) == ""
  expect broken_by_edit(each("bo", "cy"), "disputed", game => game.reject("WOLD", noon))
    .starts_with("only the host rules")

  // This would ban a word that nobody has tried.
  expect broken_by_edit("ann", each("started", "disputed"), game => {
    clear_dispute(edit game)
    force_remark(edit game, 0, :rejected("XOLD"))
  }).starts_with("only the host rules")
}

test "a ruling takes effect" {
  expect broken_by_edit("ann", "disputed", game => {
    force_remark(edit game, 0, each(:allowed("WOLD"), :rejected("WOLD")))
  }).starts_with("only the host rules")
}

test "the host doesn't rule on their own word before a rival's say" {
  expect broken_by_edit("ann", "hosts", game => force_allow(edit game, "WOLT"))
    .contains("after a rival's say")

  expect broken_by_edit("ann", "hosts", game => {
    force_remark(edit game, 0, :rejected("WOLT"))
    clear_dispute(edit game)
  }).contains("after a rival's say")
}

fn force_allow(edit game: Game, word: Word) {
  force_remark(edit game, 0, :allowed(word))
  game.climb(word, all_warm, noon)
}

test "the host's disputed word is played only if it's backed" {
  expect broken_by_edit("ann", "split", game => force_allow(edit game, "WOLT")) == ""
  expect broken_by_edit("ann", "opposed", game => force_allow(edit game, "WOLT")).contains("backed")
  expect broken_by_edit("ann", "opposed", game => game.reject("WOLT", noon)) == ""
}

test "it takes a ruling to play a disputed word, and that or a lapse to clear another's" {
  expect broken_by_edit("bo", "disputed", game => game.take_back(1, "WOLD", noon)) == ""
  expect broken_by_edit(each("ann", "cy"), "disputed", game => clear_dispute(edit game))
    .contains("takes a ruling")
  expect broken_by_edit("ann", "disputed", game => game.climb("WOLD", all_warm, noon))
    .contains("takes a ruling")
  expect broken_by_edit("ann", "hosts", game => game.climb("WOLT", all_warm, noon))
    .contains("takes a ruling")
}

test "nobody loses a turn while their word waits for a ruling" {
  late = noon + 2m
  expect broken_by_edit("ann", "started", at: late, game => game.skip(0, 1, late)) == ""
  expect broken_by_edit("ann", "hosts", game => game.bow_out(0, noon)) == ""
  expect broken_by_edit(each("ann", "cy"), each("disputed", "backed"), at: late, game => {
    clear_dispute(edit game)
    game.skip(2, 1, late)
  }).contains("their word waits")
}

test "a word is put forward only in time, and not after a lapse" {
  late = noon + 2m
  expect broken_by_edit("bo", "started", at: late - 1ms, game => force_dispute(edit game, "WOLD"))
    == ""
  expect broken_by_edit("bo", "started", at: late, game => force_dispute(edit game, "WOLD"))
    .contains("only in time")
  expect broken_by_edit("bo", "lapsed", at: late, game => force_dispute(edit game, "XOLD"))
    .contains("not after a lapse")
}

test "a word lapses only when time is up, and gives its player a fresh clock" {
  (user_id, late) = (each("ann", "bo", "cy"), noon + 2m)
  expect broken_by_edit(user_id, "disputed", at: late, game => game.let_lapse("WOLD", late)) == ""
  expect broken_by_edit(user_id, "disputed", at: late - 1ms, game => {
    game.let_lapse("WOLD", late)
    force_turn(edit game, turn => { turn.began = late - 1ms })
  }).contains("lapses only when")

  expect broken_by_edit(user_id, "disputed", at: late, game => {
    game.let_lapse("WOLD", late)
    force_turn(edit game, turn => { turn.began = noon })
  }).contains("clock")

  // This would buy time with no word waiting.
  expect broken_by_edit(user_id, "started", at: late, game => {
    force_dispute(edit game, "WOLD")
    game.let_lapse("WOLD", late)
  }).contains("lapses only when")
}

test "a lapse counts for the rest of its turn alone" {
  late = noon + 2m
  expect broken_by_edit("bo", each("started", "lapsed"), game => {
    force_turn(edit game, turn => { turn.has_had_lapse = not turn.has_had_lapse })
  }).contains("a lapse counts")

  expect broken_by_edit("bo", "lapsed", at: late, game => {
    game.climb("CORD", all_warm, late)
    force_turn(edit game, turn => { turn.has_had_lapse = true })
  }).contains("a lapse counts")
}

test "no ruling, pass or guess is erased or altered" {
  skipped = Remark { seat: 1, event: :skipped, after_rungs: 0 }
  remarks = List.filled(each(0, 1, 2), skipped)
  expect broken_by_edit("ann", each("rejected", "last", "quit"), game => {
    force_remarks(edit game, remarks)
  }).contains("never rewritten")
}

test "someone who has bowed out doesn't come back, or guess" {
  expect broken_by_edit("cy", "quit", game => {
    force_player(edit game, 2, player => { player.has_bowed_out = false })
  }).contains("never rewritten")

  expect broken_by_edit("cy", "quit", game => {
    force_player(edit game, 2, player => player.guesses.push(Guess { rival: 0, is_right: false }))
  }).contains("no more guesses")
}

test "nothing that didn't happen is put on record" {
  event: Event = each(:passed, :skipped, :bowed_out, :guessed(Guess { rival: 0, is_right: true }))
  expect broken_by_edit(each("bo", "cy"), "started", game => force_remark(edit game, 1, event))
    .contains("what happened")
}

test "a lost turn is put on record as what it was" {
  late = noon + 2m
  expect broken_by_edit("cy", "started", at: late, game => {
    game.skip(2, 1, late)
    force_remarks(edit game, [])
  }).contains("what happened")

  expect broken_by_edit("cy", "stuck", at: late, game => game.pass(1, "ENVY", late))
    .contains("what happened")
  expect broken_by_edit("bo", "stuck", at: late, game => game.skip(2, 1, late))
    .contains("what happened")
}

test "each guess has one word, which is never rewritten" {
  tried: List<Word> = each([], ["HEAP"], ["HEAT", "HEAP"])
  expect broken_rule("cy", current => set_guessed_words(edit current, "quit", "cy", tried))
    .contains("has one word")
}

test "only a new starting word takes a seated rival's destination away" {
  expect broken_rule(each("ann", "bo"), current => current.destinations.remove(("lobby", "cy")))
    .contains("destination away")
}

test "a player is ready just if their destination is saved" {
  rule = "a player is ready just if"
  expect broken_rule("cy", current => current.destinations.remove(("lobby", "cy")))
    .starts_with(rule)
  expect broken_rule("di", current => set_destination(edit current, "lobby", "di", "WARM"))
    .starts_with(rule)
  expect broken_by_edit("cy", "lobby", game => game.unseat("cy", noon)).starts_with(rule)
  expect broken_rule("ann", current => current.games.remove("lobby")).starts_with(rule)
  expect broken_by_edit("di", "lobby", game => {
    game.join("di", noon)
    game.accept_destination(3, "WARM", noon)
  }).starts_with(rule)

  expect broken_by_edit("bo", "lobby", game => {
    force_player(edit game, 2, player => { player.is_ready = false })
  }).starts_with(rule)
}

test "you seat only yourself, and nobody changes places" {
  expect broken_by_edit(each("ann", "bo"), "lobby", game => game.join("di", noon))
    .contains("seat only yourself")
  expect broken_by_edit("cy", "lobby", game => swap_seats(edit game, 1, 2))
    .contains("changes places")
}

test "a lobby bars just those who were removed from it" {
  rule = "a lobby bars just"
  expect broken_by_edit("ann", "lobby", game => game.unseat("cy", noon)).starts_with(rule)
  expect broken_by_edit("cy", "lobby", game => game.remove("cy", noon)).starts_with(rule)
  expect broken_by_edit("ann", "lobby", game => force_barred(edit game, ["di"])).starts_with(rule)
  expect broken_by_edit("ann", "barring", game => force_barred(edit game, [])).starts_with(rule)
  var fresh = Game("ann", "COLD", :quick, noon)
  force_barred(edit fresh, ["di"])
  expect broken_rule("ann", current => current.games.put("new", fresh)).starts_with(rule)
}

test "nobody who is barred gets a seat" {
  expect broken_by_edit("ed", "barring", game => game.join("ed", noon)) == ""
  expect broken_by_edit("di", "barring", game => {
    force_barred(edit game, [])
    game.join("di", noon)
    force_barred(edit game, ["di"])
  }).starts_with("nobody who is barred")
}

test "a rematch is of a game that has finished" {
  var rematch = Game("ann", "COLD", :quick, noon)
  rematch.join("bo", noon)
  force_rematch_of(edit rematch, "started")
  expect broken_rule("ann", current => current.games.put("new", rematch))
    .contains("only for their rematch")
}

fn add_flint(edit current: State) {
  edit_game(edit current, "mixed", game => game.add_computer("flint", noon))
  set_destination(edit current, "mixed", "flint", "MINT")
}

test "only the host adds a computer, and no seat changes its kind" {
  rule = "only the host adds a computer"
  expect broken_rule("ann", current => add_flint(edit current)) == ""
  expect broken_rule(each("bo", "ember", "flint"), current => add_flint(edit current))
    .starts_with(rule)
  for (seat, computer) in [(1, some(Computer.flint)), (3, some(Computer.flint)), (3, none)] {
    expect broken_by_edit("ann", "mixed", game => {
      force_player(edit game, seat, player => { player.computer = computer })
    }).starts_with(rule)
  }
}

test "a computer draws just for a new seat or starting word, by the same rules as a person" {
  expect broken_rule(each("ann", "ember"), current => {
    set_destination(edit current, "mixed", "ember", "HEAT")
  }).contains("a computer draws just")

  (word, rule) = each(("HEAD", "shares no position"), ("QXZJ", "only a listed word"))
  expect broken_rule("ann", current => {
    add_flint(edit current)
    set_destination(edit current, "mixed", "flint", Word(word))
  }).contains(rule)
}

test "a computer that's removed isn't barred" {
  expect broken_by_edit("ann", "mixed", game => {
    game.remove("ember", noon)
    force_barred(edit game, ["ember"])
  }).starts_with("a lobby bars just")
}

test "a rematch seats a computer as the one that it was" {
  for (computer, rule) in [
    (some(Computer.ember), ""),
    (some(Computer.flint), "a new game seats others only for their rematch"),
    (none, "a new game seats others only for their rematch"),
  ] {
    expect broken_rule("bo", current => {
      finished = current.games.get("finished") else panic("the sample has that game")
      var rematch = finished.rematch("finished", "bo", "COLD", :quick, noon)
      force_player(edit rematch, 3, player => { player.computer = computer })
      current.games.put("new", rematch)
      set_destination(edit current, "new", "ember", "MINT")
    }) == rule
  }
}

test "no word is put forward if the host is the only person" {
  expect broken_by_edit("ann", "alone", game => force_dispute(edit game, "WOLT"))
    .contains("the only person")
}

test "a game with computers is deserted only once no person is in the race" {
  expect broken_by_edit("ann", each("embers", "alone"), game => game.bow_out(0, noon)) == ""
  expect broken_by_edit("ann", "alone", game => force_phase(edit game, :over(:deserted)))
    .contains("five causes")
}

test "a computer only guesses, moves or passes, two seconds into its turn" {
  (rule, due, late) = ("a computer only", noon + 2s, noon + 2m)
  expect broken_by_edit("ember", "embers", at: due, game => game.climb("CORD", all_warm, due)) == ""
  early = due - 1ms
  expect broken_by_edit("ember", "embers", at: early, game => game.climb("CORD", all_warm, early))
    .starts_with(rule)
  expect broken_by_edit("flint", "embers", at: late, game => game.skip(2, 1, late))
    .starts_with(rule)
  expect broken_rule("flint", at: due, current => {
    edit_game(
      edit current,
      "embers",
      game => game.record_guess(2, Guess { rival: 0, is_right: false }, due),
    )
    set_guessed_words(edit current, "embers", "flint", ["HEAT"])
  }).starts_with(rule)

  expect broken_by_edit(
    "ember",
    "watched",
    at: due,
    game => game.give_opinion("WOLD", backing(3), due),
  ).starts_with(rule)
  expect broken_by_edit("ember", "watched", at: late, game => game.let_lapse("WOLD", late))
    .starts_with(rule)
  expect broken_by_edit("ember", "reached", at: due, game => force_dispute(edit game, "WOLT"))
    .starts_with(rule)
}

test "nobody moves for a computer, and it's held to the truth like anyone" {
  due = noon + 2s
  (user_id, rule) =
    each(("ann", "whose turn it is"), ("flint", "whose turn it is"), ("", "a stranger"))
  expect broken_by_edit(user_id, "embers", at: due, game => game.climb("CORD", all_warm, due))
    .contains(rule)

  expect broken_by_edit("ember", "embers", at: due, game => game.climb("WOLD", all_warm, due))
    .contains("needs the host")
  expect broken_by_edit("ember", "embers", at: due, game => {
    game.climb("CORD", ["WARM", "BAKE", "WARM"], due)
  }).starts_with("every announcement")
}
