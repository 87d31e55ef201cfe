// Where a host types a starting word, and gets advice on it.
import icons { Icon }
import ../../share/word_list
import ../../share/words { Word }
import ./word_field { WordField }

// These each have many ways to go on.
const good_starts: List<Word> = [
  "COLD", "BARE", "MINT", "LAKE", "PORT", "SAND", "FIRE", "BELL", "MOOD", "TIME", "SEAT", "WIND",
]

// A surprise is never `current`, the word that a lobby already has.
pub view StartField(edit typed: Text, current: Word? = none) {
  fn surprise() {
    others = good_starts.filter(word => word != @typed and word != current)
    @typed = others[Random.below(others.size)]
  }

  <div class="row bottom">
    <WordField label="Starting word" typed={edit @typed} name="start" autofocus/>
    <button type="button" class="ghost" on.click={surprise()}>
      <Icon name={icons.dices}/>
      "Surprise me"
    </button>
  </div>
  <p class="muted" role="status">{advice_on(@typed)}</p>
}

fn advice_on(typed: Str) -> Text {
  start = words.parse(typed) else return "Everyone's ladder begins here."
  match word_list.next_words(start, []).size {
    0 => "No common word is one letter away from {start}, so the game may not get far."
    count => "{start} has {count.with_noun("possible first move", "possible first moves")}."
  }
}
