// What the server saves, and the rules that it follows. Rows are held in memory, and each change is
// synced to a log on disk before the reply is sent.
part state_rules

import server/members
import server/private_rows { Private }
import server/saved_state
import server/store
import ../share/word_list
import ../share/words { Word }
import ./game { Game }
import ./legible
import ./roles { Role }
import ./rules

// A form shows the message that follows each `where`.
pub type UserName = Text
  where not it.is_blank() and it.char_count() <= 100, "Enter a name of up to 100 characters."

pub data GameIndexes {
  player: store.Index<Text>,
  rematch_of: store.Index<Text>,
  computer_acts: store.Due,
}

pub GameIndexes is store.Indexes<Text, Game> {
  fn add_keys(edit self, _id: Text, game: Game) {
    for player in game.players {
      if player.is_person() { @player.add(player.user_id) }
    }

    @computer_acts.add(game.computer_acts_at())
    if game.rematch_of is some(earlier) { @rematch_of.add_unique(earlier) }
  }
}

pub data Destination { word: Word }

// One for each of a player's guesses, in the same order.
pub data GuessedWords { words: List<Word> }

pub type State {
  // By user id. Show these to others, by `account.name_of`, and not email addresses.
  pub names: store.Table<Text, UserName> = store.Table(),
  pub games: store.Table<Text, Game, store.InMemory, GameIndexes> = store.Table(),  // by id

  // These are by game id and user id.
  pub destinations: store.Table<(Text, Text), Private<Destination>> = store.Table(),
  pub guessed_words: store.Table<(Text, Text), Private<GuessedWords>> = store.Table(),
}

pub State is store.Tables

pub const database = saved_state.Database<State>.new()

// Users sign in with an email address that they've shown is theirs. Their session is in a cookie.
pub const store_options: saved_state.Options = saved_state.Options {
  members: members.Options {
    token_transport: :cookie,
    names: :confirmed_emails,
    // So that an admin who leaves can be removed by another. Any admin can then demote or disable
    // the rest.
    top_role: Role.admin.rank(),
  },
}

pub State is saved_state.Stored {
  keeps_members = true
  keeps_jobs = true
  staff_role = Role.staff.rank()  // The lowest rank for an export that takes `Staff`.

  // This runs after every change, whichever mutation, job or sign-up made it. If a rule is broken,
  // nothing is saved. Where a `proved require` follows, it's also proved that no change breaks it.
  fn rules(before: State, after: State, edit tx: saved_state.Tx) {
    State { names, games: _, destinations: _, guessed_words } = after
    user_id = copy tx.user_id
    now: Moment = tx.now

    only_own_name = names.all_changes(before.names, (member_id, _, _) => member_id == tx.user_id)
    tx.guard_rule(
      "only staff can set someone else's name",
      only_own_name or tx.role >= Role.staff.rank(),
    )

    visible = names.all_changes(
      before.names,
      (_, _, name) => name.map(it => legible.is_visible(it)) != false,
    )
    tx.guard_rule("a new name has something visible", visible)

    // Setting up
    own_lobby = adds_or_removes_only_own_lobbies(before, after, user_id)
    kept_own_lobby =
      tx.keeps_rule("only its host opens or deletes a game, and only as a lobby", own_lobby)
    proved require kept_own_lobby

    friends = seats_no_stranger(before, after)
    kept_friends = tx.keeps_rule("a new game seats others only for their rematch", friends)
    proved require kept_friends

    by_players =
      all_edits(before, after, (was, became) => rules.is_made_by_a_player(was, became, user_id))
    kept_by_players = tx.keeps_rule("all that a stranger can do to a game is join it", by_players)
    proved require kept_by_players

    by_host =
      all_edits(before, after, (was, became) => rules.is_run_by_its_host(was, became, user_id))
    kept_by_host =
      tx.keeps_rule("only the host starts a game, calls it off or removes someone", by_host)
    proved require kept_by_host

    setup = all_edits(before, after, rules.keeps_its_setup)
    kept_setup = tx.keeps_rule("the pace and the host never change", setup)
    proved require kept_setup

    new_start = all_edits(
      before,
      after,
      (was, became) => rules.lets_only_the_host_change_the_start(was, became, user_id),
    )
    kept_new_start =
      tx.keeps_rule("only the host changes the starting word, and only in the lobby", new_start)
    proved require kept_new_start

    same_seats = all_edits(before, after, rules.keeps_its_seats_for_a_new_start)
    kept_same_seats = tx.keeps_rule("a new starting word leaves the seats as they were", same_seats)
    proved require kept_same_seats

    closed = all_edits(before, after, rules.stays_closed)
    kept_closed =
      tx.keeps_rule("once a game has started, nobody joins and it never reopens", closed)
    proved require kept_closed

    seating = all_edits(
      before,
      after,
      (was, became) => rules.seats_in_order_of_joining(was, became, user_id),
    )
    kept_seating =
      tx.keeps_rule("you seat only yourself or a computer, and nobody changes places", seating)
    proved require kept_seating

    bars = opens_with_nobody_barred(before, after)
      and all_edits(
        before,
        after,
        (was, became) => rules.bars_whoever_is_removed(was, became, user_id),
      )
    kept_bars = tx.keeps_rule("a lobby bars just those who were removed from it", bars)
    proved require kept_bars

    shut_out = all_edits(before, after, rules.seats_nobody_who_is_barred)
    kept_shut_out = tx.keeps_rule("nobody who is barred gets a seat", shut_out)
    proved require kept_shut_out

    // Secrets
    own_pick = picks_only_own_destination(before, after, user_id)
    kept_own_pick =
      tx.keeps_rule("only you choose your destination, and a computer's is drawn once", own_pick)
    proved require kept_own_pick

    own_removal = removes_only_own_destination(before, after, user_id)
    kept_own_removal = tx.keeps_rule("nobody takes a seated rival's destination away", own_removal)
    proved require kept_own_removal

    locked = changes_destinations_only_in_lobbies(before, after)
    kept_locked = tx.keeps_rule("destinations are locked once the game starts", locked)
    proved require kept_locked

    own_words = saves_only_own_guessed_words(before, after, user_id)
    kept_own_words = tx.keeps_rule("only you add to the words that you've guessed", own_words)
    proved require kept_own_words

    // Play
    past = all_edits(before, after, rules.keeps_its_past)
    kept_past = tx.keeps_rule("what's been played is never rewritten", past)
    proved require kept_past

    in_turn =
      all_edits(before, after, (was, became) => rules.is_played_in_turn(was, became, user_id))
    kept_in_turn = tx.keeps_rule(
      "only the player whose turn it is can move, and an unlisted word needs the host",
      in_turn,
    )
    proved require kept_in_turn

    in_order = all_edits(before, after, rules.takes_turns_in_order)
    kept_in_order = tx.keeps_rule("turns go round the table in order", in_order)
    proved require kept_in_order

    in_time = all_edits(
      before,
      after,
      (was, became) => rules.takes_no_turn_early(was, became, user_id, now),
    )
    kept_in_time = tx.keeps_rule("nobody is skipped while they still have time", in_time)
    proved require kept_in_time

    clock = all_edits(before, after, (was, became) => rules.keeps_the_clock(was, became, now))
    kept_clock = tx.keeps_rule("a turn's clock starts with the turn, a rejection or a lapse", clock)
    proved require kept_clock

    willing =
      all_edits(before, after, (was, became) => rules.bows_out_nobody_else(was, became, user_id))
    kept_willing = tx.keeps_rule("only you can bow yourself out", willing)
    proved require kept_willing

    guesses =
      all_edits(before, after, (was, became) => rules.spends_only_own_guesses(was, became, user_id))
    kept_guesses = tx.keeps_rule("nobody spends someone else's guess, or gets one back", guesses)
    proved require kept_guesses

    out = all_edits(before, after, rules.takes_no_guess_after_bowing_out)
    kept_out = tx.keeps_rule("someone who has bowed out makes no more guesses", out)
    proved require kept_out

    // Disputes
    own_try =
      all_edits(before, after, (was, became) => rules.is_put_forward_in_turn(was, became, user_id))
    kept_own_try = tx.keeps_rule("only the player whose turn it is can put a word forward", own_try)
    proved require kept_own_try

    is_open = all_edits(before, after, rules.disputes_only_an_open_question)
    kept_open = tx.keeps_rule("a listed word isn't disputed, and nor is a rejected one", is_open)
    proved require kept_open

    stands = all_edits(before, after, rules.plays_no_rejected_word)
    kept_stands = tx.keeps_rule("a word that was rejected is never played", stands)
    proved require kept_stands

    own_say =
      all_edits(before, after, (was, became) => rules.gives_only_own_opinion(was, became, user_id))
    kept_own_say = tx.keeps_rule("a rival gives their own opinion, and nobody else's", own_say)
    proved require kept_own_say

    ruled =
      all_edits(before, after, (was, became) => rules.is_ruled_on_by_the_host(was, became, user_id))
    kept_ruled =
      tx.keeps_rule("only the host rules, and on their own word after a rival's say", ruled)
    proved require kept_ruled

    waits = all_edits(
      before,
      after,
      (was, became) => rules.takes_no_turn_whose_word_waits(was, became, user_id),
    )
    kept_waits = tx.keeps_rule("nobody loses a turn while their word waits for a ruling", waits)
    proved require kept_waits

    lasts = all_edits(
      before,
      after,
      (was, became) => rules.clears_no_dispute_of_another(was, became, user_id),
    )
    kept_lasts = tx.keeps_rule(
      "it takes a ruling to play a disputed word, and that or a lapse to clear another's",
      lasts,
    )
    proved require kept_lasts

    backed = all_edits(before, after, rules.plays_the_hosts_word_only_if_backed)
    kept_backed = tx.keeps_rule("the host's disputed word is played only if it's backed", backed)
    proved require kept_backed

    prompt =
      all_edits(before, after, (was, became) => rules.is_put_forward_in_time(was, became, now))
    kept_prompt = tx.keeps_rule("a word is put forward only in time, and not after a lapse", prompt)
    proved require kept_prompt

    overdue =
      all_edits(before, after, (was, became) => rules.lapses_only_when_late(was, became, now))
    kept_overdue = tx.keeps_rule("a word lapses only when time is up, and isn't played", overdue)
    proved require kept_overdue

    remembered = all_edits(before, after, rules.remembers_a_lapse_for_its_turn)
    kept_remembered = tx.keeps_rule("a lapse counts for the rest of its turn alone", remembered)
    proved require kept_remembered

    // Endings
    caused =
      all_edits(before, after, (was, became) => rules.ends_only_for_cause(was, became, user_id))
    kept_caused = tx.keeps_rule("a game ends only for one of its five causes", caused)
    proved require kept_caused

    stuck = all_edits(before, after, rules.counts_only_the_stuck)
    kept_stuck = tx.keeps_rule("you're stuck only once you've lost a turn at a dead end", stuck)
    proved require kept_stuck

    no_free_pass = all_edits(
      before,
      after,
      (was, became) => rules.passes_only_at_a_dead_end(was, became, user_id),
    )
    kept_no_free_pass = tx.keeps_rule("you can pass only at a dead end", no_free_pass)
    proved require kept_no_free_pass

    recorded =
      all_edits(before, after, (was, became) => rules.records_what_happened(was, became, user_id))
    kept_recorded = tx.keeps_rule("the record of a game says what happened", recorded)
    proved require kept_recorded

    // These look inside private rows, so they stay here, where no query can call them.
    start_cold = after.destinations.all_changes(before.destinations, ((game_id, _), _, row) => {
      stored = row else return true
      picked = stored.read(private_rows.read_as(stored.owner)) else return false
      after.games.get(game_id) is some(game) and words.warmth(game.start, picked.word) == 0
    })

    kept_cold = tx.keeps_rule("a destination shares no position with the starting word", start_cold)
    proved require kept_cold

    // That looks only at a destination that has changed, so this looks from the other side.
    still_cold = after.games.all_changes(before.games, (game_id, old_game, new_game) => {
      (some(was), some(became)) = (old_game, new_game) else return true
      became.start == was.start or became.players.all(player => {
        stored = after.destinations.get((game_id, player.user_id)) else return true
        picked = stored.read(private_rows.read_as(stored.owner)) else return false
        words.warmth(became.start, picked.word) == 0
      })
    })

    // Its proof rests on the invariant that only a player who is ready has a destination.
    tx.guard_rule("a new starting word shares no position with a destination", still_cold)
    if not tx.skips_proof {
      proved require if before.is_valid() { still_cold }
    }

    cleared = all_edits(before, after, rules.clears_all_for_a_new_start)
    kept_cleared = tx.keeps_rule("a new starting word clears every person's destination", cleared)
    proved require kept_cleared

    // One that an earlier release saved may be unlisted, so this can't be an invariant.
    listed = after.destinations.all_changes(before.destinations, (_, _, row) => {
      stored = row else return true
      picked = stored.read(private_rows.read_as(stored.owner)) else return false
      word_list.is_listed(picked.word)
    })

    kept_listed = tx.keeps_rule("only a listed word is picked as a destination", listed)
    proved require kept_listed

    words_kept = guessed_words.all_changes(
      before.guessed_words,
      ((game_id, owner_id), old_row, row) => {
        earlier = old_row?.read(private_rows.read_as(owner_id))?.words else []
        tried = row?.read(private_rows.read_as(owner_id))?.words else []
        game = after.games.get(game_id) else return false
        seat = game.seat_of(owner_id) else return false
        tried.size == game.players[seat].guesses.size
          and earlier.size <= tried.size
          and tried[..earlier.size] == earlier
      },
    )

    tx.guard_rule("each guess has one word, which is never rewritten", words_kept)

    is_fair = after.games.all_changes(before.games, (game_id, old_game, new_game) => {
      (some(was), some(became)) = (old_game, new_game) else return true
      destinations = became.players.filter_map(player => {
        stored = try after.destinations.get((game_id, player.user_id))
        stored.read(private_rows.read_as(player.user_id))?.word
      })

      own_row = guessed_words.get((game_id, tx.user_id))
      tried = own_row?.read(private_rows.read_as(tx.user_id))?.words else []
      rules.announces_the_truth(was, became, destinations)
        and rules.judges_guesses_truly(became, tx.user_id, tried, destinations)
        and rules.has_the_right_winners(became, destinations)
    })

    tx.guard_rule("every announcement is true, and so is every win", is_fair)

    // Computers
    added = all_edits(
      before,
      after,
      (was, became) => rules.lets_only_the_host_add_computers(was, became, user_id),
    )
    kept_added = tx.keeps_rule("only the host adds a computer, and no seat changes its kind", added)
    proved require kept_added

    heard = all_edits(before, after, rules.disputes_only_among_people)
    kept_heard = tx.keeps_rule("no word is put forward if the host is the only person", heard)
    proved require kept_heard

    its_part = all_edits(
      before,
      after,
      (was, became) => rules.keeps_a_computer_to_its_turn(was, became, user_id, now),
    )
    kept_its_part =
      tx.keeps_rule("a computer only guesses, moves or passes, two seconds into its turn", its_part)
    proved require kept_its_part
  }

  // This also runs at a start, on the rows that an earlier release saved.
  fn invariants(before: State, after: State, edit checks: saved_state.Checks) {
    ready = keeps_readiness(before, after)
    kept_ready = checks.keeps_rule("a player is ready just if their destination is saved", ready)
    proved require kept_ready
    proved require if before.is_valid() and checks.have_passed() { after.is_valid() }
  }
}
