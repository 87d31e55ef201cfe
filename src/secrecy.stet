// Proofs that a game's screen gives no secret away. Each runs the query, changes one of someone
// else's secrets, and runs it again. Nothing calls them. The parts do the same for mutations.
part secrecy_changes
part secrecy_steps

import server/backend { Tx, User }
import server/private_rows { Private }
import ../share/words { Word }
import ./disputes
import ./game { Seat }
import ./game_view
import ./guesses
import ./lobby
import ./state { Destination, GuessedWords, State }
import ./turns

// A refusal could give a secret away too, so it's compared as well.
type Outcome<T, E> = replied(T) | refused(E)

fn outcome<T, E>(ask: fn() -> T fails E) -> Outcome<T, E> {
  :replied(ask() catch failure { return :refused(failure) })
}

fn is_over(db: State, game_id: Str) -> Bool { db.games.get(game_id)?.phase is some(:over(_)) }

pub fn hides_destinations(
  edit db: State,
  user: User,
  asked_id: Text,
  game_id: Text,
  rival_id: Text,
  other: Private<Destination>,
) -> ProofOnly<Bool> fails nothing {
  claim result

  if rival_id == user.id or is_over(db, game_id) { return proof_only(true) }
  before = outcome(() => game_view.get(user, db, asked_id))
  db.destinations.put((game_id, rival_id), other)
  after = outcome(() => game_view.get(user, db, asked_id))
  proof_only(identical(before, after))
}

pub fn hides_guessed_words(
  edit db: State,
  user: User,
  asked_id: Text,
  game_id: Text,
  rival_id: Text,
  other: Private<GuessedWords>,
) -> ProofOnly<Bool> fails nothing {
  claim result

  if rival_id == user.id or is_over(db, game_id) { return proof_only(true) }
  before = outcome(() => game_view.get(user, db, asked_id))
  db.guessed_words.put((game_id, rival_id), other)
  after = outcome(() => game_view.get(user, db, asked_id))
  proof_only(identical(before, after))
}
