// These tests, and those beside each of state.stet's parts, break each rule in `State.rules` on
// purpose. The mutations never do, so nothing else would notice if a rule were weakened or removed.
import ./game { Dispute, Opinion, Remark, force_remarks, force_turn }
import ./sample_games {
  after_rejections, ann_last_to_pass, bos_turn, cy_missed_and_bowed_out, noon, one_move_from_warm,
  saved,
}

// Returns the name of the first rule that stops `user_id` from making this edit, or "" if none
// does.
fn broken_rule<E>(
  user_id: Str,
  before: State,
  role: Int = 0,
  at: Moment = noon,
  make_edit: fn(edit State) fails E,
) -> Text {
  var after = copy before, tx = saved_state.fake_tx(user_id, at, role)
  make_edit(edit after)
  saved_state.run_rules(before, after, edit tx)
  if tx.broken_rule is some(rule) { "{rule.text()}" } else { "" }
}

fn broken_by_edit<E>(
  user_id: Str,
  game: Game,
  at: Moment = noon,
  make_edit: fn(edit Game) fails E,
) -> Text {
  broken_rule(user_id, saved(game), at: at, current => edit_game(edit current, make_edit))
}

fn edit_game<E>(edit current: State, make_edit: fn(edit Game) fails E) {
  var game = current.games.get("game") else panic("`saved` gives it that id")
  make_edit(edit game)
  current.games.put("game", game)
}

fn force_dispute(edit game: Game, word: Word, opinions: List<Opinion> = []) {
  force_turn(edit game, turn => { turn.dispute = Dispute { word, opinions } })
}

fn backing(seat: Size) -> Opinion { Opinion { seat, is_in_favor: true } }

test "only staff can set someone else's name" {
  expect broken_rule("ann", State {}, current => current.names.put("ann", "Ann")) == ""
  expect broken_rule("bo", State {}, current => current.names.put("ann", "Ann"))
    .starts_with("only staff")
  expect broken_rule(
    "bo",
    State {},
    role: Role.staff.rank(),
    current => current.names.put("ann", "Ann"),
  ) == ""
}

test "a new name has something visible" {
  expect broken_rule("ann", State {}, current => current.names.put("ann", "\u{200e}"))
    .contains("visible")
}

test "what's been played is never rewritten" {
  expect broken_by_edit("ann", one_move_from_warm(), game => { game = bos_turn() })
    .contains("never rewritten")
}

test "no ruling, pass or guess is erased or altered" {
  skipped = Remark { seat: 1, event: :skipped, after_rungs: 0 }
  remarks = List.filled(each(0, 1, 2), skipped)
  expect broken_by_edit(
    "ann",
    each(after_rejections(["WOLD"]), ann_last_to_pass(), cy_missed_and_bowed_out()),
    game => { force_remarks(edit game, remarks) },
  ).contains("never rewritten")
}
