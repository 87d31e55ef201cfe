// Words, drawn as a tile for each letter.
import ../../share/words { word_size }

pub type TileSize = small | medium | large | huge

// Gives "" if the word is too short.
pub fn letter_at(word: Str, at: Int) -> Text {
  if word.chars.list().get(at) is some(letter) { "{letter}" } else { "" }
}

// The tiles at the positions in `marked` stand out.
pub view Tiles(word: Str, size: TileSize = :medium, marked: List<Int> = [], ...span) {
  <span class="tiles tiles-{size.name}" role="img" aria-label={word} ...>
    for at in 0..word_size {
      <span class="tile" class.marked={marked.has(at)}>{letter_at(word, at)}</span>
    }
  </span>
}

// An ordinary text field lies unseen over the tiles, so that every keyboard works as usual.
pub view WordField(label: Str, edit typed: Text, marked: List<Int> = [], ...input) {
  <div>
    <label>
      {label}
      <span class="word-field typed-{min(@typed.char_count(), word_size - 1)}">
        <Tiles word={@typed.upper_ascii()} size={:large} marked={marked} aria-hidden="true"/>
        <input
          value={edit @typed}
          maxlength={word_size}
          required
          autocomplete="off"
          autocapitalize="characters"
          spellcheck="false"
          ...
        />
      </span>
    </label>
  </div>
}
