// Edits that none of a Game's own methods would make, with which the tests break the store's rules.

pub fn force_phase(edit game: Game, phase: Phase) { game.phase = phase }

pub fn force_start(edit game: Game, word: Word) { game.start = word }

pub fn force_pace(edit game: Game, pace: Pace) { game.pace = pace }

pub fn force_rematch_of(edit game: Game, earlier_id: Text) { game.rematch_of = earlier_id }

pub fn force_barred(edit game: Game, ids: List<Text>) { game.barred = ids }

pub fn force_remark(edit game: Game, seat: Seat, event: Event) {
  game.remarks.push(Remark { seat, event, after_rungs: game.rungs.size })
}

pub fn force_remarks(edit game: Game, remarks: List<Remark>) { game.remarks = remarks }

pub fn force_player(edit game: Game, seat: Seat, make_edit: fn(edit Player)) {
  make_edit(edit game.players[seat])
}

pub fn swap_seats(edit game: Game, a: Seat, b: Seat) { game.players.swap(a, b) }

pub fn force_turn(edit game: Game, make_edit: fn(edit Turn)) {
  var turn = game.turn() catch _ { panic("the game is being played") }
  make_edit(edit turn)
  game.phase = :playing(turn)
}
