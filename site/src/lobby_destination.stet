// Where the user picks their destination, or changes it, before the game starts.
import ../../share/word_list
import ../../share/words { Word }
import ../../src/game_view { GameView }
import ../../src/lobby
import ./secret { OwnWord }
import ./seats
import ./word_field { WordField }

pub view DestinationPanel(game: GameView) {
  var is_changing = false

  <h2>"Where do you want it to go?"</h2>
  if game.previous_start is not none and not seats.me(game).is_ready {
    <p class="alert primary" role="status">
      "The starting word has changed, so pick a destination for {game.start}."
    </p>
  }
  if seats.my_word(game) is some(word) and not @is_changing {
    <OwnWord word={word}/>
    <p class="muted">"Only you can see this. It's locked when the game starts."</p>
    <div><button on.click={@is_changing = true}>"Change my word"</button></div>
  } else {
    <DestinationForm game={game} on.done={@is_changing = false}/>
  }
}

view DestinationForm(game: GameView, on.done) {
  var typed = ""

  <form
    data-never-store=""
    on.submit={
      await Server.lobby.pick(game.id, @typed)
      await on.done()
    }
  >
    <WordField
      label="Your secret destination"
      typed={edit @typed}
      name="destination"
      marked={words.shared_positions(words.tidy(@typed), game.start)}
      autofocus
    />
    <p class="muted" role="status">{advice_on(@typed, game.start)}</p>
    <footer>
      <button class="primary">"Pick this word"</button>
      if seats.my_word(game) is not none {
        <button type="button" on.click={on.done()}>"Cancel"</button>
      }
    </footer>
  </form>
}

fn advice_on(typed: Str, start: Word) -> Text {
  rule = "No letter may be in the same position as in {start}."
  word = words.parse(typed) else return rule
  if words.warmth(word, start) > 0 { return rule }
  if not word_list.is_listed(word) {
    return "{word} isn't in our list, so it can't be your destination."
  }

  match word_list.next_words(word, []).size {
    0 => "No common word leads to {word}, so you'd probably have to win by guessing."
    count => "{word} can be reached from {count.with_noun("common word", "common words")}."
  }
}
