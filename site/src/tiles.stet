// Words, drawn as a tile for each letter.
import ../../share/words { word_size }

pub type TileSize = small | medium | large | huge

// Gives "" if the word is too short.
pub fn letter_at(word: Str, at: Int) -> Text {
  if word.chars.list().get(at) is some(letter) { "{letter}" } else { "" }
}

// The tiles at the positions in `marked` stand out.
pub view Tiles(word: Str, size: TileSize = :medium, marked: List<Int> = [], ...span) {
  <span class="tiles tiles-{size.name}" role="img" aria-label={word} ...>
    for at in 0..word_size {
      <span class="tile" class.marked={marked.has(at)}>{letter_at(word, at)}</span>
    }
  </span>
}

// An ordinary text field lies unseen over the tiles, so that every keyboard works as usual. Unless
// it `is_capped` at four characters, it has room for spaces around a word, and shows any excess.
pub view WordField(
  label: Str,
  edit typed: Text,
  marked: List<Int> = [],
  is_capped: Bool = true,
  ...input,
) {
  live shown = if is_capped { @typed.upper_ascii() } else { @typed.trim().upper_ascii() }

  <div>
    <label>
      {label}
      <span class="word-field typed-{min(@shown.char_count(), word_size - 1)}">
        <Tiles word={@shown} size={:large} marked={marked} aria-hidden="true"/>
        if @shown.char_count() > word_size {
          <span class="excess" aria-hidden="true">"+{@shown.char_count() - word_size}"</span>
        }
        <input
          value={edit @typed}
          maxlength={if is_capped { word_size }}
          required
          autocomplete="off"
          autocapitalize="characters"
          spellcheck="false"
          ...
        />
      </span>
    </label>
  </div>
}
