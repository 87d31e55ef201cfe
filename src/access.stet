// Who may see and do what. Queries and mutations get their rows from these functions, and don't
// test the user themselves.
import server/backend { User }
import ./game { Game }
import ./state { State }

// A game, and the place that the user has in it.
pub check Seated { pub readonly id: Text, pub readonly game: Game, pub readonly seat: Size }

// Returns none unless the user is one of the game's players.
pub fn find_seat(db: State, user: User, game_id: Str) -> Seated? {
  game = try db.games.get(game_id)
  seat = try game.seat_of(user.id)
  Seated { id: game_id, game, seat }
}

pub fn own_games(db: State, user: User) -> List<Seated> {
  db.games.all_with_key(it => it.player, user.id).keys().filter_map(id => find_seat(db, user, id))
}
