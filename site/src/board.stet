// A game that has started.
import ../../src/game_view { GameView }
import ./ladder_list { LadderList }
import ./player_cards { PlayerCards }
import ./stage { Stage }

pub view Board(game: GameView) {
  <main class="flow">
    <div class="board">
      <Stage game={game}/>
      <PlayerCards game={game}/>
      <LadderList game={game}/>
    </div>
  </main>
}
