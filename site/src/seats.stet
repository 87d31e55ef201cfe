// Questions about a game, from the user's seat.
import ../../share/clues { Clue }
import ../../share/ladder
import ../../share/setup { host_seat, max_guesses }
import ../../share/words { Word }
import ../../src/game_view { GameView, PlayerView }
import ./wording

pub fn name(game: GameView, seat: Int) -> Text { game.players[seat].name }
pub fn host_name(game: GameView) -> Text { name(game, host_seat) }
pub fn is_host(game: GameView) -> Bool { game.my_seat == host_seat }
pub fn me(game: GameView) -> PlayerView { game.players[game.my_seat] }
pub fn my_word(game: GameView) -> Word? { me(game).destination }
pub fn current_word(game: GameView) -> Word { ladder.current_word(game.start, game.rungs) }

// So that the initials of "Sam #2" are S2.
pub fn avatar_name(player: PlayerView) -> Text { player.name.replace(" #", " ") }

pub fn you_or_name(game: GameView, seat: Int) -> Text {
  if seat == game.my_seat { "You" } else { name(game, seat) }
}

// "You and Ann" reads better than "Ann and You".
pub fn you_and_names(game: GameView, group: [Size]) -> Text {
  wording.listed(group.sorted_by(seat => seat != game.my_seat).map(seat => you_or_name(game, seat)))
}

pub fn whose(game: GameView, seat: Int) -> Text {
  if seat == game.my_seat { "your" } else { "{name(game, seat)}'s" }
}

// A rival's word, if the user has named it or the game is over.
pub fn known_word(game: GameView, rival: PlayerView) -> Word? {
  if rival.destination is some(word) { return word }
  me(game).guesses.first_where(guess => guess.rival == rival.seat and guess.is_right)?.word
}

pub fn may_guess(game: GameView) -> Bool {
  game.phase is :playing(_) and me(game).guesses.size < max_guesses and not me(game).has_bowed_out
}

pub fn has_turn(game: GameView, seat: Int) -> Bool {
  game.phase is :playing(turn) and turn.seat == seat
}

pub fn clues_about(game: GameView, seat: Size) -> List<Clue> {
  clues.about(game.start, game.rungs, seat)
}
