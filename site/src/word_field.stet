// Where a word is typed.
import browser
import ../../share/words { word_size }
import ./caret
import ./tiles { Tiles }

// An ordinary text field lies unseen over the tiles, so that every keyboard works as usual. It
// shows any excess and never cuts it off, since that would leave a word that nobody typed.
pub view WordField(label: Str, edit typed: Text, marked: List<Int> = [], ...input) {
  live shown = words.tidy(@typed)
  var is_selected = false

  fn listen_to(field: HTMLInputElement) {
    // A phone's keyboard edits wherever the caret was left, so these don't wait for an edit.
    field.on_click(_ => settle_caret(field))
    field.on_keyup(_ => settle_caret(field))

    field.on_beforeinput(change => caret.place_for(field, change))
    field.on_input(_ => @is_selected = false)
  }

  // A click or a key leaves either the whole word selected, or the caret back at its end.
  fn settle_caret(field: HTMLInputElement) {
    caret.move_to_end(field)
    @is_selected = caret.is_all_selected(field)
  }

  <div>
    <label>
      {label}
      <span
        class="word-field typed-{min(@shown.char_count(), word_size - 1)}"
        class.selected={@is_selected}
      >
        <Tiles word={@shown} size={:large} marked={marked} aria-hidden="true"/>
        if @shown.char_count() > word_size {
          <span class="excess" aria-hidden="true">"+{@shown.char_count() - word_size}"</span>
        }
        <input
          value={edit @typed}
          required
          autocomplete="off"
          autocapitalize="characters"
          autocorrect="off"
          spellcheck="false"
          on.mount={listen_to(element)}
          ...
        />
      </span>
    </label>
  </div>
}
