// Proofs that no call gives a secret away. Nothing calls them. Those here are for the queries, and
// the parts have those for the mutations and for a computer's turn.
part secrecy_computers
part secrecy_refereed
part secrecy_silent
part secrecy_worlds

import server/backend { Tx, User }
import server/private_rows { Private }
import ../share/setup { Pace }
import ../share/words { Word }
import ./access
import ./computer_turns
import ./disputes
import ./game { Seat }
import ./game_view
import ./guesses
import ./home
import ./lobby
import ./rivalries
import ./state { Destination, GuessedWords, State }
import ./turns

// A refusal could give a secret away too, so it's compared as well.
type Outcome<T, E> = replied(T) | refused(E)

fn outcome<T, E>(ask: fn() -> T fails E) -> Outcome<T, E> {
  :replied(ask() catch failure { return :refused(failure) })
}

fn is_over(db: State, game_id: Str) -> Bool { db.games.get(game_id)?.phase is some(:over(_)) }

// A row of either private table.
pub type SecretRow = destination(Private<Destination>) | guessed_words(Private<GuessedWords>)

// Until a game is over, any game's screen is the same after one of a rival's rows is replaced.
pub fn a_screen_hides_secrets(
  edit db: State,
  user: User,
  asked_id: Text,
  game_id: Text,
  rival_id: Text,
  other: SecretRow,
) -> ProofOnly<Bool> fails nothing {
  claim result

  if rival_id == user.id or is_over(db, game_id) { return proof_only(true) }
  before = outcome(() => game_view.get(user, db, asked_id))
  match other {
    :destination(row) => db.destinations.put((game_id, rival_id), row)
    :guessed_words(row) => db.guessed_words.put((game_id, rival_id), row)
  }

  after = outcome(() => game_view.get(user, db, asked_id))
  proof_only(identical(before, after))
}

// The other queries about games don't depend on anyone's secrets, even once a game is over.
pub fn lists_tell_nothing(trial: Trial) -> ProofOnly<Bool> fails nothing {
  claim result

  Trial { db, user, game_id, rival } = trial
  (one, other) = (world_with(db, rival, rival.one), world_with(db, rival, rival.other))
  invitation_one = outcome(() => lobby.invitation(user, one, game_id))
  invitation_other = outcome(() => lobby.invitation(user, other, game_id))
  games_one = outcome(() => home.games(user, one))
  games_other = outcome(() => home.games(user, other))
  rivalries_one = outcome(() => rivalries.list(user, one))
  rivalries_other = outcome(() => rivalries.list(user, other))
  proof_only(
    identical(invitation_one, invitation_other)
      and identical(games_one, games_other)
      and identical(rivalries_one, rivalries_other)
  )
}
