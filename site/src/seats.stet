// Questions about who sits where in a game.
import ../../share/setup { host_seat }
import ../../share/words { Word }
import ../../src/game_view { GameView }

pub fn name(game: GameView, seat: Int) -> Text { game.players[seat].name }
pub fn host_name(game: GameView) -> Text { name(game, host_seat) }
pub fn is_host(game: GameView) -> Bool { game.my_seat == host_seat }
pub fn my_word(game: GameView) -> Word? { game.players[game.my_seat].destination }
