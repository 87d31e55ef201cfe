// The user's own destination, which they can cover up when a rival is looking over their shoulder.
import icons { Icon }
import storage
import ../../share/words { Word }
import ./tiles { Tiles }

live covering = storage.slot("is-word-covered", false)

pub live is_covered = @covering.value

pub view OwnWord(word: Word, matched: List<Int> = []) {
  <div class="row own-word">
    if @is_covered {
      <Tiles word="****"/>
    } else {
      <Tiles word={word} marked={matched}/>
    }
    <button type="button" class="ghost small" on.click={@covering.set(not @is_covered)}>
      <Icon name={if @is_covered { icons.eye } else { icons.eye_off }}/>
      if @is_covered { "Show" } else { "Cover" }
    </button>
  </div>
}
