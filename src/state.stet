// What the server saves, and the rules that it follows. Rows are held in memory, and each change is
// synced to a log on disk before the reply is sent.
part state_computers
part state_destinations
part state_disputes
part state_endings
part state_guesses
part state_lobby
part state_new_start
part state_truth
part state_turns

import server/members
import server/private_rows { Private }
import server/saved_state
import server/store
import ../share/word_list
import ../share/words { Word }
import ./game { Game }
import ./legible
import ./roles { Role }
import ./rules

// A form shows the message that follows each `where`.
pub type UserName = Text
  where not it.is_blank() and it.char_count() <= 100, "Enter a name of up to 100 characters."

pub data GameIndexes {
  player: store.Index<Text>,
  rematch_of: store.Index<Text>,
  computer_acts: store.Due,
}

pub GameIndexes is store.Indexes<Text, Game> {
  fn add_keys(edit self, _id: Text, game: Game) {
    for player in game.players {
      if player.is_person() { @player.add(player.user_id) }
    }

    @computer_acts.add(game.computer_acts_at())
    if game.rematch_of is some(earlier) { @rematch_of.add_unique(earlier) }
  }
}

pub data Destination { word: Word }

// One for each of a player's guesses, in the same order.
pub data GuessedWords { words: List<Word> }

pub type State {
  // By user id. Show these to others, by `account.name_of`, and not email addresses.
  pub names: store.Table<Text, UserName> = store.Table(),
  pub games: store.Table<Text, Game, store.InMemory, GameIndexes> = store.Table(),  // by id

  // These are by game id and user id.
  pub destinations: store.Table<(Text, Text), Private<Destination>> = store.Table(),
  pub guessed_words: store.Table<(Text, Text), Private<GuessedWords>> = store.Table(),
}

pub State is store.Tables

pub const database = saved_state.Database<State>.new()

// Users sign in with an email address that they've shown is theirs. Their session is in a cookie.
pub const store_options: saved_state.Options = saved_state.Options {
  members: members.Options {
    token_transport: :cookie,
    names: :confirmed_emails,
    // So that an admin who leaves can be removed by another. Any admin can then demote or disable
    // the rest.
    top_role: Role.admin.rank(),
  },
}

pub State is saved_state.Stored {
  keeps_members = true
  keeps_jobs = true
  staff_role = Role.staff.rank()  // The lowest rank for an export that takes `Staff`.

  // This runs after every change, whichever mutation, job or sign-up made it. If a rule is broken,
  // nothing is saved. Where a `proved require` follows, it's also proved that no change breaks it.
  // The log names the first rule that's broken.
  //
  // Each subject's guard is in the part that's named for it. Some look inside private rows, and
  // main.stet's claim on `read_as` keeps any other code from calling those.
  fn rules(before: State, after: State, edit tx: saved_state.Tx) {
    // A new table has to be listed here, as a reminder to give it rules.
    State { names: _, games: _, destinations: _, guessed_words: _ } = after

    guard_names(before, after, edit tx)
    guard_new_start(before, after, edit tx)
    guard_lobby(before, after, edit tx)
    guard_destinations(before, after, edit tx)

    // This covers all of play. It stays here for the prover, which leaves the guards' proofs to
    // each change only if this function has a `proved require` of its own.
    past = all_edits(before, after, rules.keeps_its_past)
    kept_past = tx.keeps_rule("what's been played is never rewritten", past)
    proved require kept_past

    guard_turns(before, after, edit tx)
    guard_guesses(before, after, edit tx)
    guard_disputes(before, after, edit tx)
    guard_endings(before, after, edit tx)
    guard_truth(before, after, edit tx)
    guard_computers(before, after, edit tx)
  }

  // This also runs at a start, on the rows that an earlier release saved.
  fn invariants(before: State, after: State, edit checks: saved_state.Checks) {
    ready = keeps_readiness(before, after)
    kept_ready = checks.keeps_rule("a player is ready just if their destination is saved", ready)
    proved require kept_ready
    proved require if before.is_valid() and checks.have_passed() { after.is_valid() }
  }
}

// Whether `holds` is true of each game that was edited, given it as it was and as it is.
fn all_edits(before: State, after: State, holds: fn(Game, Game) -> Bool) -> Bool {
  after.games.all_changes(before.games, (_, old_game, new_game) => {
    (some(was), some(became)) = (old_game, new_game) else return true
    holds(was, became)
  })
}

fn guard_names(before: State, after: State, edit tx: saved_state.Tx) {
  only_own_name =
    after.names.all_changes(before.names, (member_id, _, _) => member_id == tx.user_id)
  tx.guard_rule(
    "only staff can set someone else's name",
    only_own_name or tx.role >= Role.staff.rank(),
  )

  visible = after.names.all_changes(
    before.names,
    (_, _, name) => name.map(it => legible.is_visible(it)) != false,
  )
  tx.guard_rule("a new name has something visible", visible)
}
