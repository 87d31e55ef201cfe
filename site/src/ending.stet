// The top of the board once a game is over: how it ended, how it went, and the rematch.
import icons { Icon }
import ../../src/game { Ending }
import ../../src/game_view { GameView }
import ./heat_chart { HeatChart }
import ./seats
import ./tiles { Tiles }

pub view Finale(game: GameView, ending: Ending) {
  live has_winner = ending is :reached(_) | :named(_)

  <title>"{heading(game, ending)} · Getting Warmer"</title>
  <div class="card stage" class.won={@has_winner}>
    if @has_winner { <Icon name={icons.trophy} class="trophy"/> }
    <h1 tabindex="-1" autofocus>{heading(game, ending)}</h1>
    <Tiles
      word={seats.current_word(game)}
      size={:huge}
      marked={if ending is :reached(_) { [0, 1, 2, 3] } else { [] }}
    />
    <p>{explanation(game, ending)}</p>
    if game.rematch_id is some(rematch_id) {
      <a class="button primary" href="/games/{rematch_id}">"Go to the rematch"</a>
    } else {
      <a class="button primary" href="/new?after={game.id}">"Host a rematch"</a>
    }
    if not game.rungs.is_empty() { <HeatChart game={game}/> }
  </div>
}

fn heading(game: GameView, ending: Ending) -> Text {
  winners = match ending {
    :reached(arrived) => arrived
    :named(seat) => [seat]
    :dead_end | :deserted | :called_off => return "Nobody wins"
  }

  names = seats.you_and_names(game, winners)
  if winners.size > 1 or winners.has(game.my_seat) { "{names} win!" } else { "{names} wins!" }
}

fn explanation(game: GameView, ending: Ending) -> Text {
  match ending {
    :reached(_) => "The ladder reached {seats.current_word(game)} in {game.rungs.size} moves."
    :named(seat) => "{seats.you_or_name(game, seat)} named two rivals' words."
    :dead_end => "Nobody could find a way on from {seats.current_word(game)}."
    :deserted if game.players.all(player => player.is_computer or player.has_bowed_out) =>
      "No person was left in the race."
    :deserted => "Too few players were left to go on."
    :called_off => "{seats.host_name(game)} called the game off."
  }
}
