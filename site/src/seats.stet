// Questions about a game, from the user's seat.
import ../../share/clues { Clue }
import ../../share/ladder
import ../../share/setup { host_seat }
import ../../share/words { Word }
import ../../src/game_view { GameView }

pub fn name(game: GameView, seat: Int) -> Text { game.players[seat].name }
pub fn host_name(game: GameView) -> Text { name(game, host_seat) }
pub fn is_host(game: GameView) -> Bool { game.my_seat == host_seat }
pub fn my_word(game: GameView) -> Word? { game.players[game.my_seat].destination }
pub fn current_word(game: GameView) -> Word { ladder.current_word(game.start, game.rungs) }

pub fn you_or_name(game: GameView, seat: Int) -> Text {
  if seat == game.my_seat { "You" } else { name(game, seat) }
}

pub fn has_turn(game: GameView) -> Bool {
  game.phase is :playing(turn) and turn.seat == game.my_seat
}

pub fn clues_about(game: GameView, seat: Size) -> List<Clue> {
  clues.about(game.start, game.rungs, seat)
}
