// How a game ended.
import ../../src/game { Ending }
import ../../src/game_view { GameView }
import ./seats
import ./wording

pub fn heading(game: GameView, ending: Ending) -> Text {
  winners = match ending {
    :reached(arrived) => arrived
    :named(seat) => [seat]
    :dead_end | :deserted | :called_off => return "Nobody wins"
  }

  // "You and Ann" reads better than "Ann and You".
  in_order = winners.sorted_by(seat => seat != game.my_seat)
  names = wording.listed(in_order.map(seat => seats.you_or_name(game, seat)))
  if winners.size > 1 or winners.has(game.my_seat) { "{names} win!" } else { "{names} wins!" }
}

pub fn explanation(game: GameView, ending: Ending) -> Text {
  match ending {
    :reached(_) => "The ladder reached {seats.current_word(game)} in {game.rungs.size} moves."
    :named(seat) => "{seats.you_or_name(game, seat)} named two rivals' words."
    :dead_end => "Nobody could find a way on from {seats.current_word(game)}."
    :deserted => "Too few players were left to go on."
    :called_off => "{seats.host_name(game)} called the game off."
  }
}
