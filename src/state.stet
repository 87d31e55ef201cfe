// What the server saves, and the rules that it follows. Rows are held in memory, and each change is
// synced to a log on disk before the reply is sent.
import server/members
import server/private_rows { Private }
import server/saved_state
import server/store
import ../share/words { Word }
import ./game { Game }
import ./roles { Role }
import ./rules

// A form shows the message that follows each `where`.
pub type UserName = Text
  where not it.is_blank() and it.char_count() <= 100, "Enter a name of up to 100 characters."

pub data GameIndexes { player: store.Index<Text>, rematch_of: store.Index<Text> }

pub GameIndexes is store.Indexes<Text, Game> {
  fn add_keys(edit self, _id: Text, game: Game) {
    for player in game.players { @player.add(player.user_id) }
    if game.rematch_of is some(earlier) { @rematch_of.add_unique(earlier) }
  }
}

pub data Destination { word: Word }

// One for each of a player's guesses, in the same order.
pub data GuessedWords { words: List<Word> }

pub type State {
  // By user id. Show these to others, and not email addresses.
  pub names: store.Table<Text, UserName> = store.Table(),
  pub games: store.Table<Text, Game, store.InMemory, GameIndexes> = store.Table(),  // by id

  // These are by game id and user id.
  pub destinations: store.Table<(Text, Text), Private<Destination>> = store.Table(),
  pub guessed_words: store.Table<(Text, Text), Private<GuessedWords>> = store.Table(),
}

pub State is store.Tables

pub const database = saved_state.Database<State>.new()

// Users sign in with an email address that they've shown is theirs. Their session is in a cookie.
pub const store_options: saved_state.Options = saved_state.Options {
  members: members.Options {
    token_transport: :cookie,
    names: :confirmed_emails,
    // So that an admin who leaves can be removed by another. Any admin can then demote or disable
    // the rest, so say that in your README.
    top_role: Role.admin.rank(),
  },
}

pub State is saved_state.Stored {
  keeps_members = true
  keeps_jobs = true
  staff_role = Role.staff.rank()  // The lowest rank for an export that takes `Staff`.

  // This runs after every change, whichever mutation, job or sign-up made it. If a rule is broken,
  // nothing is saved.
  fn rules(before: State, after: State, edit tx: saved_state.Tx) {
    State { names, games: _, destinations: _, guessed_words } = after

    only_own_name = names.all_changes(before.names, (member_id, _, _) => member_id == tx.user_id)
    tx.guard_rule(
      "only staff can set someone else's name",
      only_own_name or tx.role >= Role.staff.rank(),
    )

    only_own_words = guessed_words.all_changes(before.guessed_words, ((_, owner_id), _, row) => {
      owner_id == tx.user_id and row?.owner == owner_id
    })

    tx.guard_rule("only you add to the words that you've guessed", only_own_words)

    guard_games(before, after, edit tx)
    guard_destinations(before, after, edit tx)

    // The rest look inside private rows, so they stay here, where no query can call them.
    start_cold = after.destinations.all_changes(before.destinations, ((game_id, _), _, row) => {
      stored = row else return true
      picked = stored.read(private_rows.read_as(stored.owner)) else return false
      after.games.get(game_id) is some(game) and words.warmth(game.start, picked.word) == 0
    })

    tx.guard_rule("a destination shares no position with the starting word", start_cold)

    is_fair = after.games.all_changes(before.games, (game_id, old_game, new_game) => {
      (some(was), some(now)) = (old_game, new_game) else return true
      destinations = now.players.filter_map(player => {
        stored = try after.destinations.get((game_id, player.user_id))
        stored.read(private_rows.read_as(player.user_id))?.word
      })

      own_row = guessed_words.get((game_id, tx.user_id))
      tried = own_row?.read(private_rows.read_as(tx.user_id))?.words else []
      rules.announces_the_truth(was, now, destinations)
        and rules.judges_guesses_truly(now, tx.user_id, tried, destinations)
        and rules.has_the_right_winners(now, destinations)
    })

    tx.guard_rule("every announcement is true, and so is every win", is_fair)
  }
}

// Whether `holds` is true of each game that was edited, given it as it was and as it is.
fn all_edits(before: State, after: State, holds: fn(Game, Game) -> Bool) -> Bool {
  after.games.all_changes(before.games, (_, old_game, new_game) => {
    (some(was), some(now)) = (old_game, new_game) else return true
    holds(was, now)
  })
}

fn guard_games(before: State, after: State, edit tx: saved_state.Tx) {
  user_id = copy tx.user_id
  hosts_own = after.games.all_changes(before.games, (_, old_game, new_game) => {
    match (old_game, new_game) {
      (none, some(lobby)) | (some(lobby), none) =>
        lobby.phase is :lobby and lobby.host_id() == user_id
      else => true
    }
  })

  tx.guard_rule("only its host opens or deletes a game, and only as a lobby", hosts_own)

  only_friends = after.games.all_changes(before.games, (_, old_game, new_game) => {
    (none, some(lobby)) = (old_game, new_game) else return true
    rules.seats_no_stranger(lobby, before.games.get(lobby.rematch_of else ""))
  })

  tx.guard_rule("a new game seats others only for their rematch", only_friends)

  by_players = all_edits(before, after, (was, now) => rules.is_made_by_a_player(was, now, user_id))
  tx.guard_rule("all that a stranger can do to a game is join it", by_players)

  by_host = all_edits(before, after, (was, now) => rules.is_run_by_its_host(was, now, user_id))
  tx.guard_rule("only the host starts a game, calls it off or removes someone", by_host)

  same_setup = all_edits(before, after, rules.keeps_its_setup)
  tx.guard_rule("the starting word and the host never change", same_setup)

  closed = all_edits(before, after, rules.stays_closed)
  tx.guard_rule("once a game has started, nobody joins and it never reopens", closed)

  same_past = all_edits(before, after, rules.keeps_its_past)
  tx.guard_rule("what's been played is never rewritten", same_past)

  in_turn = all_edits(before, after, (was, now) => rules.is_played_in_turn(was, now, user_id))
  tx.guard_rule(
    "only the player whose turn it is can move, and an unlisted word needs the host",
    in_turn,
  )

  own_dispute =
    all_edits(before, after, (was, now) => rules.is_put_forward_in_turn(was, now, user_id))
  tx.guard_rule("only the player whose turn it is can put a word forward", own_dispute)

  time: Moment = tx.now
  in_time =
    all_edits(before, after, (was, now) => rules.takes_no_turn_early(was, now, user_id, time))
  tx.guard_rule("nobody is skipped while they still have time", in_time)

  willing = all_edits(before, after, (was, now) => rules.bows_out_nobody_else(was, now, user_id))
  tx.guard_rule("only you can bow yourself out", willing)

  own_guesses =
    all_edits(before, after, (was, now) => rules.spends_only_own_guesses(was, now, user_id))
  tx.guard_rule("nobody spends someone else's guess, or gets one back", own_guesses)
}

fn guard_destinations(before: State, after: State, edit tx: saved_state.Tx) {
  only_own = after.destinations.all_changes(before.destinations, ((_, owner_id), _, row) => {
    stored = row else return true
    owner_id == tx.user_id and stored.owner == owner_id
  })

  tx.guard_rule("only you choose your destination", only_own)

  locked = after.destinations.all_changes(before.destinations, ((game_id, _), _, _) => {
    before.games.get(game_id) is some(game) and game.phase is :lobby
  })

  tx.guard_rule("destinations are locked once the game starts", locked)
}
