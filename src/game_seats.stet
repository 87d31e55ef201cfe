// Who sits where, before a game starts.
part of game

pub fn Game.check_not_started(self) {
  claim succeeds == (@phase is :lobby)

  if @phase is not :lobby { fail calls.invalid("This game has already started.") }
}

// A computer draws its destination at once, while each person has yet to pick.
pub spec fn are_just_computers_ready(players: [Player]) -> Bool {
  players.all(player => if player.is_person() { not player.is_ready } else { player.is_ready })
}

// A new lobby for the same players, in which `host_id` has moved to the host's seat. The caller
// saves a destination for each computer.
pub fn Game.rematch(self, own_id: Str, host_id: Str, start: Word, pace: Pace, now: Moment) -> Game {
  claim if succeeds { are_just_computers_ready(result.players) }

  if @phase is not :over(_) { fail calls.invalid("Finish this game before a rematch.") }
  var next = Game(host_id, start, pace, now)
  next.rematch_of = own_id
  for player in @players {
    invariant next.players.all(it => {
      (it.user_id == host_id and it.is_person())
        or @players.any(same => same.user_id == it.user_id and same.computer == it.computer)
    })

    invariant are_just_computers_ready(next.players)

    if player.computer is some(computer) {
      next.seat_computer(player.user_id, computer, now)
    } else {
      next.join(player.user_id, now)
    }
  }

  next
}

// Joining twice changes nothing.
pub fn Game.join(edit self, user_id: Str, now: Moment) {
  if @seat_of(user_id) is not none { return }
  @check_not_started()
  if @barred.has(user_id) {
    fail calls.forbidden("The host removed you from this lobby, so you can't rejoin it.")
  }

  @check_has_room()
  @players.push(Player { user_id })
  @updated = now
}

fn Game.check_has_room(self) {
  if @players.size == max_players { fail calls.invalid("All {max_players} seats are taken.") }
}

// The caller saves its destination.
pub fn Game.add_computer(edit self, new_id: Str, now: Moment) {
  claim succeeds == (old @phase is :lobby and old @players.size < max_players)

  @check_not_started()
  @check_has_room()
  computer = Computer.all.first_where(name => @players.all(player => player.computer != name))
    else panic("there's a name for each seat")
  @seat_computer(new_id, computer, now)
}

fn Game.seat_computer(edit self, id: Str, computer: Computer, now: Moment) {
  require @phase is :lobby and @players.size < max_players

  if @seat_of(id) is not none or @barred.has(id) { panic("a computer's id is nobody else's") }
  @players.push(Player { user_id: id, is_ready: true, computer })
  @updated = now
}

pub fn Game.unseat(edit self, user_id: Str, now: Moment) {
  @check_not_started()
  seat = @seat_of(user_id) else return
  if seat == host_seat {
    fail calls.invalid("The host can't leave, but can call the game off.")
  }

  _ = @players.remove(seat)
  @updated = now
}

// Someone who has already left by choice isn't barred, and nor is a computer.
pub fn Game.remove(edit self, user_id: Str, now: Moment) {
  is_barred = @seat_of(user_id) is some(seat) and @players[seat].is_person()
  @unseat(user_id, now)
  if is_barred { @barred.push(user_id) }
}

// Returns whether the word changed. Each destination was chosen to suit the old one, so the caller
// then removes them all and has each computer draw again. Doing that just for one that clashes with
// `word` would give its letters away.
pub fn Game.change_start(edit self, word: Word, now: Moment) -> Bool {
  claim succeeds == (old @phase is :lobby)
  claim if succeeds { result == (word != old @start) }
  claim every player in old @players { @players.any(it => it.user_id == player.user_id) }
  claim if fails or word == old @start {
    identical(self, old self)
  } else {
    @start == word and @previous_start == some(old @start) and are_just_computers_ready(@players)
  }

  @check_not_started()
  if word == @start { return false }
  @previous_start = @start
  @start = word
  @players = @players.map(player => Player { ..player, is_ready: not player.is_person() })
  @updated = now
  true
}

// Checks a destination without keeping it, and marks its player as ready.
pub fn Game.accept_destination(edit self, seat: Seat, destination: Word, now: Moment) {
  claim succeeds
    == (@phase is :lobby
      and words.warmth(@start, destination) == 0
      and word_list.common_words.has(destination))

  if @phase is not :lobby {
    fail calls.invalid("The game has started, so your word is locked.")
  }

  if words.warmth(@start, destination) > 0 {
    reason =
      "{destination} has a letter in the same position as {@start}. Pick a word that doesn't."
    fail calls.invalid(reason, field: "destination")
  }

  if not word_list.is_listed(destination) {
    reason =
      "{destination} isn't in our list. Pick a common word, so that your rivals could name it."
    fail calls.invalid(reason, field: "destination")
  }

  // A change of mind leaves no trace, even in the time.
  if not @players[seat].is_ready {
    @players[seat].is_ready = true
    @updated = now
  }
}

// The host chose the starting word, so the player after them goes first.
pub fn Game.begin(edit self, now: Moment) {
  claim succeeds
    == (old @phase is :lobby and @players.size >= min_players and @players.all(it => it.is_ready))

  @check_not_started()
  if @players.size < min_players {
    fail calls.invalid("A game needs at least {min_players} players.")
  }

  if not @players.all(player => player.is_ready) {
    fail calls.invalid("Someone still has to pick a destination.")
  }

  @phase = :playing(Turn { seat: host_seat + 1, began: now })
  @updated = now
}
