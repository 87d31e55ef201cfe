// Where a player chooses a tile, and a letter to put on it.
import icons { Icon }
import ../../share/ladder
import ../../share/word_list
import ../../share/words { Word, word_size }
import ../../src/game { Turn }
import ../../src/game_view { GameView }
import ../../src/turns
import ./secret
import ./seats
import ./tiles { letter_at }

const keyboard_rows: List<Text> = ["QWERTYUIOP", "ASDFGHJKL", "ZXCVBNM"]

// Whether the player can put an unlisted word to the host, or else why only a listed one will do.
type UnlistedWords = allowed | nobody_to_back_one | no_more_this_turn

// Having nobody to back a word comes first, as it does on the server, since it holds in every turn.
fn unlisted_words(game: GameView, turn: Turn, is_late: Bool) -> UnlistedWords {
  if game.players.count(player => not player.is_computer) == 1 { return :nobody_to_back_one }
  if turn.has_had_lapse or is_late { :no_more_this_turn } else { :allowed }
}

pub view MoveForm(game: GameView, turn: Turn, is_late: Bool) {
  live unlisted = unlisted_words(game, turn, is_late)
  live from = seats.current_word(game)
  live choices =
    word_list.next_words(@from, []).filter(word => obstacle(game, word, @unlisted) is none)
  var position: Size = 0
  var draft: Word? = none
  live objection = if @draft is some(word) { obstacle(game, word, @unlisted) } else { none }

  fn choose_tile(at: Size) { (@position, @draft) = (at, none) }

  fn choose_letter(letter: Str) {
    word = words.with_letter(@from, @position, letter) else return
    @draft = if word == @from { none } else { word }
  }

  fn choose_word(word: Word) {
    (@position, @draft) = (words.changed_position(@from, word), word)
  }

  <form
    class="move"
    on.submit={if @draft is some(word) { await Server.turns.move(game.id, @from, word) }}
    on.keydown={
      if event.ctrl or event.meta or event.alt { return }
      if event.key == "Backspace" { @draft = none } else { choose_letter(event.key) }
    }
  >
    if @unlisted is :no_more_this_turn {
      <p class="warning" role="status">
        "You can put no more words to the host this turn. You can still play a listed word, or pass at a dead end."
      </p>
    }
    <div class="tiles tiles-huge" role="radiogroup" aria-label="The letter to change">
      for at in 0..word_size {
        <label class="tile" class.marked={at == @position and @draft is not none}>
          <input
            type="radio"
            name="position"
            aria-label="Letter {at + 1}"
            checked={at == @position}
            autofocus={at == @position}
            on.change={choose_tile(at)}
          />
          <span>{letter_at(@draft else @from, at)}</span>
        </label>
      }
    </div>
    <p class="advice" role="status">{@objection else advice_on(game, @draft)}</p>
    <Keyboard on.press={choose_letter(value)}/>
    <button class="primary" disabled={@draft is none or @objection is not none}>
      if @draft is some(word) { "Play {word}" } else { "Play" }
    </button>
    if @choices.is_empty() {
      <p class="muted">
        "Our list has no way on from {@from}."
        if @unlisted is :allowed { " Try a word on the host, or pass." }
      </p>
      <button type="button" on.click={await Server.turns.pass(game.id, @from)}>"Pass"</button>
    } else {
      <Ideas choices={@choices} on.choose={choose_word(value)}/>
    }
  </form>
}

// Why the server would refuse a word, if it would.
fn obstacle(game: GameView, word: Word, unlisted: UnlistedWords) -> Text? {
  if ladder.used_words(game.start, game.rungs).has(word) {
    return "{word} is already on the ladder."
  }

  if game.remarks.any(remark => remark.event == :rejected(word)) {
    return "The host has already rejected {word}."
  }

  if word_list.is_listed(word) { return none }
  match unlisted {
    :allowed => none
    :nobody_to_back_one => "{word} isn't in our list, and there's no other person here to back it."
    :no_more_this_turn => "{word} isn't in our list, so you can't play it this turn."
  }
}

fn advice_on(game: GameView, draft: Word?) -> Text {
  word = draft else return "Choose a tile, and then its new letter."
  if not word_list.is_listed(word) {
    return "{word} isn't in our list, so the host will rule on it."
  }

  destination = seats.my_word(game) else return ""
  if secret.is_covered { return "{word} can be played." }
  if word == destination { return "That's your destination!" }
  match ladder.shift(seats.current_word(game), word, destination) {
    :warmer => "You'd get warmer, and everyone would know."
    :colder => "You'd get colder."
    :same => "You'd stay as warm as you are."
  }
}

// A real keyboard works too, so these keys stay out of the Tab order.
view Keyboard(on.press: Text) {
  <div class="keyboard" role="group" aria-label="The new letter">
    for row in keyboard_rows {
      <div>
        for at in 0..row.size {
          letter = letter_at(row, at)
          <button type="button" tabindex="-1" on.click={on.press(letter)}>{letter}</button>
        }
      </div>
    }
  </div>
}

// Finding a word is part of the fun, so these wait to be asked for.
view Ideas(choices: List<Word>, on.choose: Word) {
  var is_open = false

  if @is_open {
    <div class="ideas" role="group" aria-label="Words that you could play">
      for word in choices {
        <button type="button" class="small" on.click={on.choose(word)}>{word}</button>
      }
    </div>
  } else {
    <button type="button" class="ghost small" on.click={@is_open = true}>
      <Icon name={icons.lightbulb}/>
      "Show me some words"
    </button>
  }
}
