// What the announcements have given away of a player's word.
import ../../src/game_view { GameView }
import ./seats

// A letter that's known is on its tile, and is lit while the common word has it. Under any other
// tile are the letters that it can't be.
pub view ClueTiles(game: GameView, seat: Size) {
  live word = seats.current_word(game)

  <div class="tiles clues">
    for at, clue in seats.clues_about(game, seat) key at {
      <div role="group" aria-label="Tile {at + 1}">
        match clue {
          :known(letter) => <span class="tile" class.marked={@word[at] == letter}>
            "{Char(letter)}"
          </span>
          :ruled_out(letters) => {
            <span class="tile unknown">"?"</span>
            <div class="ruled-out">
              <span>"not"</span>
              for letter in letters { <b>"{Char(letter)}"</b> }
            </div>
          }
        }
      </div>
    }
  </div>
}
