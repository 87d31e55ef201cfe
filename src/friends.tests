// What the scenes share: three friends, and a game that they're playing.
import calls { ExportCall }
import server/scenarios { TestClient }
import ../share/ladder
import ../share/setup { Pace }
import ./account { joined_as }
import ./game_view { GameView }
import ./lobby
import ./turns

// Ann is the host, so the turns go Bo, Cy, Ann.
pub data Friends { id: Text, ann: TestClient, bo: TestClient, cy: TestClient }

// Everyone has joined, and nobody has picked a destination.
pub fn in_lobby(
  start: Str = "COLD",
  pace: Pace = :quick,
  called: [Str] = ["Ann", "Bo", "Cy"],
) -> Friends {
  ann = joined_as("Ann", called[0])
  bo = joined_as("Bo", called[1])
  cy = joined_as("Cy", called[2])
  id = ann.send(Server.lobby.create(start, pace))
  bo.send(Server.lobby.join(id))
  cy.send(Server.lobby.join(id))
  Friends { id, ann, bo, cy }
}

pub fn playing(
  start: Str = "COLD",
  ann: Str = "WARM",
  bo: Str = "BAKE",
  cy: Str = "MINT",
  pace: Pace = :quick,
) -> Friends {
  friends = in_lobby(start, pace)
  friends.pick_and_start(ann, bo, cy)
  friends
}

// Ann hosts again, and everyone picks the words that `playing` gives them by default.
pub fn Friends.rematch(self) -> Friends {
  next = Friends { ..self, id: @ann.send(Server.lobby.rematch(@id, "COLD", :quick)) }
  next.pick_and_start("WARM", "BAKE", "MINT")
  next
}

pub fn Friends.pick_and_start(self, ann: Str, bo: Str, cy: Str) {
  @ann.send(Server.lobby.pick(@id, ann))
  @bo.send(Server.lobby.pick(@id, bo))
  @cy.send(Server.lobby.pick(@id, cy))
  @ann.send(Server.lobby.start(@id))
}

pub fn seen_by(player: TestClient, game_id: Str) -> GameView {
  player.send(Server.game_view.get(game_id)) else panic("they aren't in that game")
}

// The names that this player is shown, in the order of the seats.
pub fn names_seen_by(player: TestClient, game_id: Str) -> List<Text> {
  seen_by(player, game_id).players.map(it => it.name)
}

// Sends a call, and returns what its sender is told is wrong, or "" if it worked.
pub fn refusal<T: Owned>(sender: TestClient, call: ExportCall<T>) -> Text {
  _ = sender.send(call) catch error { return "{error.message}" }
  ""
}

// Plays each word for whoever has the turn.
pub fn Friends.climb(self, next_words: [Str]) {
  for word in next_words {
    game = seen_by(@ann, @id)
    from = ladder.current_word(game.start, game.rungs)
    [copy @ann, copy @bo, copy @cy][@whose_turn()].send(Server.turns.move(@id, from, word))
  }
}

pub fn Friends.whose_turn(self) -> Int {
  :playing(turn) = seen_by(@ann, @id).phase else panic("the game isn't being played")
  turn.seat
}
