// How warm each player was after every move.
import ../../share/clues
import ../../share/words { word_size }
import ../../src/game_view { GameView }
import ./seats

pub view HeatChart(game: GameView) {
  <div class="heat-chart">
    for player in game.players {
      name = seats.you_or_name(game, player.seat)
      history =
        List.filled_by(game.rungs.size, at => clues.warmth(game.rungs[..at + 1], player.seat))
      <span class="name">{name}</span>
      <div class="bars" role="img" aria-label="{name}: {history.map(it => "{it}").join(", ")}">
        for at, warmth in history key at {
          <span class="heat-{warmth}" title="{game.rungs[at].word}: {warmth} of {word_size}"></span>
        }
      </div>
    }
    <small class="axis">"Matching letters after each move"</small>
  </div>
}
