// How the user has done against each person that they've played, and against the computer.
import fields
import server/backend { User }
import ./access
import ./account
import ./game { Player }
import ./state { State }

// Both of them may have won the same game, or neither.
pub data Rivalry { id: Text, name: Text, games: Int = 0, my_wins: Int = 0, their_wins: Int = 0 }

pub Rivalry is fields.Fields

// Only a game that was played to its end counts, so not one that was called off.
export query list(user: User, db: State) -> List<Rivalry> {
  var rivalries = Map<Text, Rivalry>()
  for seated in access.own_games(db, user) {
    game = seated.game
    if game.phase is not :over(_) or game.phase is :over(:called_off) { continue }
    winners = game.winners()
    row_ids = game.players.map(row_id)
    for id in Set.of(row_ids) {
      if id == user.id { continue }
      name: Text = if id == computers_id { "The computer" } else { account.name_of(db, id) }
      edit rivalry = rivalries.get_or_insert(id, Rivalry { id, name })
      rivalry.games += 1
      if winners.has(seated.seat) { rivalry.my_wins += 1 }
      if winners.any(seat => row_ids[seat] == id) { rivalry.their_wins += 1 }
    }
  }

  rivalries.values()
}

// All computers share one row.
const computers_id = "computers"

fn row_id(player: Player) -> Text {
  if player.is_person() { player.user_id } else { computers_id }
}
