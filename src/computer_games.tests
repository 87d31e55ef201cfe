// What the scenes with computers share: a way to say which words they draw.
import clock
import server/scenarios { TestClient, becomes_true }
import ../share/ladder
import ../share/setup { Pace }
import ../share/words { Word }
import ./account { joined }
import ./draws
import ./friends { seen_by }
import ./game_view { GameView }
import ./lobby
import ./turns

// Ann hosts, and the turns go Ember, Flint, Ann.
pub data Solo { id: Text, ann: TestClient }

pub fn add_computer(host: TestClient, game_id: Str, drawing: Word) {
  roll = draws.choices(seen_by(host, game_id).start).find(drawing) else panic("it can't draw that")
  Random.below.answer_next(roll)
  host.send(Server.lobby.add_computer(game_id))
}

pub fn against_computers(start: Str = "COLD", ember: Word = "BAKE", pace: Pace = :quick) -> Solo {
  ann = joined("Ann")
  id = ann.send(Server.lobby.create(start, pace))
  ann.send(Server.lobby.pick(id, "WARM"))
  add_computer(ann, id, ember)
  add_computer(ann, id, "MINT")
  ann.send(Server.lobby.start(id))
  Solo { id, ann }
}

pub fn Solo.game(self) -> GameView { seen_by(@ann, @id) }

pub fn Solo.ladder(self) -> Text { @game().rungs.map(rung => rung.word).join(" ") }

// Waits until it's Ann's turn or the game is over, which two computers have ten seconds for.
pub fn Solo.wait_for_computers(self) {
  expect becomes_true(10s, () => not (@game().phase is :playing(turn) and turn.seat != 0))
}

pub fn Solo.move(self, word: Str) {
  game = @game()
  @ann.send(Server.turns.move(@id, ladder.current_word(game.start, game.rungs), word))
}

// Ann plays each word in her turn, and then the computers have theirs.
pub fn Solo.climb(self, own_words: [Str]) {
  @wait_for_computers()
  for word in own_words {
    @move(word)
    @wait_for_computers()
  }
}
