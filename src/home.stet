// What the first screen shows: where each of the user's games stands.
import server/backend { User }
import ../share/setup { host_seat, min_players }
import ../share/words { Word }
import ./access { Seated }
import ./game { Game, Seat, Turn }
import ./seat_names
import ./state { State }

// A case that holds text has the names of whoever it's about.
pub type Status =
  | pick_a_word
  | start_it
  | in_lobby
  | your_turn
  | your_ruling
  | your_say
  | waiting_for(Text)
  | in_dispute
  | won
  | lost_to(List<Text>)
  | no_winner

pub data GameSummary {
  key id: Text,
  word: Word,
  rivals: List<Text>,
  move_count: Int,
  status: Status,
  updated: Moment,
}

// Gives the user's games, with the one that changed last first.
export query games(user: User, db: State) -> List<GameSummary> {
  summaries = access.own_games(db, user).map(seated => summarize(db, seated))
  summaries.sorted_by(summary => summary.updated).reversed()
}

fn summarize(db: State, seated: Seated) -> GameSummary {
  game = seated.game
  names = seat_names.of(db, game)
  var rivals = copy names
  _ = rivals.remove(seated.seat)
  GameSummary {
    id: seated.id,
    word: game.current_word(),
    rivals,
    move_count: game.rungs.size,
    status: status_of(game, seated.seat, names),
    updated: game.updated,
  }
}

fn status_of(game: Game, seat: Seat, names: [Text]) -> Status {
  match game.phase {
    :lobby if not game.players[seat].is_ready => :pick_a_word
    :lobby if seat == host_seat and is_ready_to_start(game) => :start_it
    :lobby => :in_lobby
    :playing(turn) => turn_status(turn, seat, names)
    :over(_) if game.winners().has(seat) => :won
    :over(_) if game.winners().is_empty() => :no_winner
    :over(_) => :lost_to(game.winners().map(winner => names[winner]))
  }
}

fn is_ready_to_start(game: Game) -> Bool {
  game.players.size >= min_players and game.players.all(player => player.is_ready)
}

fn turn_status(turn: Turn, seat: Seat, names: [Text]) -> Status {
  dispute = turn.dispute
    else return if turn.seat == seat { :your_turn } else { :waiting_for(names[turn.seat]) }

  // The host can't rule on their own word until a rival has spoken.
  if turn.seat == host_seat and dispute.opinions.is_empty() {
    if seat == host_seat { :in_dispute } else { :your_say }
  } else {
    if seat == host_seat { :your_ruling } else { :in_dispute }
  }
}
