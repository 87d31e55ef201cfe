// A game that has started.
import ../../src/game_view { GameView }
import ./ending { Finale }
import ./ladder_list { LadderList }
import ./player_cards { PlayerCards }
import ./stage { Stage }

pub view Board(game: GameView) {
  <main class="flow">
    <div class="board">
      if game.phase is :playing(turn) { <Stage game={game} turn={turn}/> }
      if game.phase is :over(ending) { <Finale game={game} ending={ending}/> }
      <PlayerCards game={game}/>
      <LadderList game={game}/>
    </div>
  </main>
}
