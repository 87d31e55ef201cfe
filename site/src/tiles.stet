// Words, drawn as a tile for each letter.
import browser
import ../../share/words { word_size }
import ./caret

pub type TileSize = small | medium | large | huge

// Gives "" if the word is too short.
pub fn letter_at(word: Str, at: Int) -> Text {
  if word.chars.list().get(at) is some(letter) { "{letter}" } else { "" }
}

// The tiles at the positions in `marked` stand out.
pub view Tiles(word: Str, size: TileSize = :medium, marked: List<Int> = [], ...span) {
  <span class="tiles tiles-{size.name}" role="img" aria-label={word} ...>
    for at in 0..word_size {
      <span class="tile" class.marked={marked.has(at)}>{letter_at(word, at)}</span>
    }
  </span>
}

// An ordinary text field lies unseen over the tiles, so that every keyboard works as usual. It
// shows any excess and never cuts it off, since that would leave a word that nobody typed.
pub view WordField(label: Str, edit typed: Text, marked: List<Int> = [], ...input) {
  live shown = words.tidy(@typed)
  var is_selected = false

  fn watch_selection(field: HTMLInputElement) {
    field.on_click(_ => @is_selected = caret.is_all_selected(field))
    field.on_keyup(_ => @is_selected = caret.is_all_selected(field))
    field.on_input(_ => @is_selected = false)
  }

  <div>
    <label>
      {label}
      <span
        class="word-field typed-{min(@shown.char_count(), word_size - 1)}"
        class.selected={@is_selected}
      >
        <Tiles word={@shown} size={:large} marked={marked} aria-hidden="true"/>
        if @shown.char_count() > word_size {
          <span class="excess" aria-hidden="true">"+{@shown.char_count() - word_size}"</span>
        }
        <input
          value={edit @typed}
          required
          autocomplete="off"
          autocapitalize="characters"
          autocorrect="off"
          spellcheck="false"
          on.mount={
            caret.keep_at_end(element)
            watch_selection(element)
          }
          ...
        />
      </span>
    </label>
  </div>
}
