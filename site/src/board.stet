// A game that has started.
import ../../share/words
import ../../src/game_view { GameView }
import ./ladder_list { LadderList }
import ./secret { OwnWord }
import ./seats
import ./stage { Stage }

pub view Board(game: GameView) {
  <main class="flow">
    <div class="board">
      <Stage game={game}/>
      <aside class="card stack" aria-label="Players">
        <h2>"Your destination"</h2>
        if seats.my_word(game) is some(word) {
          <OwnWord word={word} matched={words.shared_positions(word, seats.current_word(game))}/>
        }
      </aside>
      <LadderList game={game}/>
    </div>
  </main>
}
