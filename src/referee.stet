// The changes that depend on everyone's secrets. They return nothing, so all that a player learns
// from one is what it announces in the game.
import server/private_rows
import ../share/words { Word }
import ./game { Game }
import ./state { State }

// Plays a word for whoever has the turn, and saves the game.
pub fn play_word(edit db: State, game_id: Str, take game: Game, word: Word, now: Moment) {
  destinations = game.players.map(player => destination_of(db, game_id, player.user_id))
  game.climb(word, destinations, now)
  db.games.put(game_id, game)
}

fn destination_of(db: State, game_id: Str, user_id: Str) -> Word {
  stored = db.destinations.get((game_id, user_id)) else panic("everyone picks before the start")
  stored.read(private_rows.read_as(user_id))?.word else panic("a destination is its player's")
}
