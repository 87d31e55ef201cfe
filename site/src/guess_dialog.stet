// Where the user tries to name a rival's word.
import widgets/dialog
import widgets/toasts
import ../../share/clues
import ../../share/setup { guesses_to_win, max_guesses }
import ../../share/words
import ../../src/game_view { GameView, PlayerView }
import ../../src/guesses
import ./clue_tiles { ClueTiles }
import ./seats
import ./word_field { WordField }

pub view GuessDialog(game: GameView, rival: PlayerView, on.close) {
  var typed = ""
  live is_ruled_out =
    words.parse(@typed) is some(word) and not clues.allow(seats.clues_about(game, rival.seat), word)

  <dialog.Dialog aria-label="Name {rival.name}'s word" class="guess-dialog" on.close={on.close()}>
    <form
      data-never-store=""
      on.submit={
        guess = words.tidy(@typed)
        if await Server.guesses.make(game.id, rival.seat, guess) {
          toasts.show("That's right!", kind: :success)
        } else {
          toasts.show("No, {rival.name}'s word isn't {guess}.")
        }

        await on.close()
      }
    >
      <h2>"Name {rival.name}'s word"</h2>
      <ClueTiles game={game} seat={rival.seat}/>
      <WordField label="Your guess" typed={edit @typed} name="guess" autofocus/>
      <p role="status" class={if @is_ruled_out { "warning" } else { "muted" }}>
        if @is_ruled_out {
          "The clues have already ruled that out."
        } else {
          {stakes(seats.me(game))}
        }
      </p>
      <footer>
        <button type="button" on.click={on.close()}>"Not yet"</button>
        <button class="primary">"Use a guess"</button>
      </footer>
    </form>
  </dialog.Dialog>
}

fn stakes(me: PlayerView) -> Text {
  left = max_guesses - me.guesses.size
  needed = guesses_to_win - me.guesses.count(guess => guess.is_right)
  outlook = if needed > left {
    "That's too few to win with"
  } else {
    "Name {needed.with_noun("more word", "more words")} to win"
  }

  "You have {left.with_noun("guess", "guesses")} left. {outlook}. Your rivals won't see the word until the end."
}
