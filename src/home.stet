// What the first screen shows.
import server/backend { User }
import ../share/words { Word }
import ./access
import ./account
import ./state { State }

pub data GameSummary { key id: Text, word: Word, players: List<Text>, updated: Moment }

// Gives the user's games, with the one that changed last first.
export query games(user: User, db: State) -> List<GameSummary> {
  var summaries = access.own_games(db, user).map(seated => GameSummary {
    id: seated.id,
    word: seated.game.start,
    players: seated.game.players.map(player => account.name_of(db, player.user_id)),
    updated: seated.game.updated,
  })

  summaries.sort_by(summary => summary.updated)
  summaries.reversed()
}
