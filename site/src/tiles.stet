// Words, drawn as a tile for each letter.
import ../../share/words { word_size }

pub type TileSize = small | medium | large | huge

// Gives "" if the word is too short.
pub fn letter_at(word: Str, at: Int) -> Text {
  if word.chars.list().get(at) is some(letter) { "{letter}" } else { "" }
}

// The tiles at the positions in `marked` stand out.
pub view Tiles(word: Str, size: TileSize = :medium, marked: List<Int> = [], ...span) {
  <span class="tiles tiles-{size.name}" role="img" aria-label={word} ...>
    for at in 0..word_size {
      <span class="tile" class.marked={marked.has(at)}>{letter_at(word, at)}</span>
    }
  </span>
}
