// A word field's caret can't be seen, so it's kept at the end, where the outlined tile is. The
// whole text can still be selected, so as to replace it. `WordField` has all the listeners, and
// calls these.
import browser
import unicode

pub fn move_to_end(field: HTMLInputElement) { select_from(field, field.value.size) }

// Sees that the edit that's about to be made falls at the end.
pub fn place_for(field: HTMLInputElement, change: InputEvent) {
  if change.is_composing { return }  // The keyboard has selected the part that it's rewriting.
  is_backspace = change.input_type == "deleteContentBackward"
  select_from(field, if is_backspace { last_letter_at(field.value) } else { field.value.size })
}

pub fn is_all_selected(field: HTMLInputElement) -> Bool {
  not field.value.is_empty() and is_selected_from(field, 0)
}

fn is_selected_from(field: HTMLInputElement, start: Int) -> Bool {
  field.selection_start == start and field.selection_end == field.value.utf16_size()
}

// Selects from this byte to the end, unless it's all selected.
fn select_from(field: HTMLInputElement, at: Size) {
  start = field.value.first_bytes(at).utf16_size()
  if is_all_selected(field) or is_selected_from(field, start) { return }
  field.set_selection_range(start, field.value.utf16_size())
}

// Spaces after a word aren't shown, so Backspace takes them along with its last letter.
fn last_letter_at(typed: Str) -> Size {
  (word, _) = unicode.split_suffix_where(typed, letter => letter.is_space())
  if word.is_empty() { 0 } else { unicode.grapheme_start(word, word.size - 1) }
}
