// A scanner types a label's text and Enter, wherever the focus is.
import browser

// Gathers the scans that no text field takes. Otherwise their letters would change a select, and
// their Enter would press a button.
pub helper scanner(on.scan: Text) {
  pub var typed = ""

  pub fn start_over() { @typed = "" }

  pub fn hear(press: KeyEvent) {
    if press.selection is not none or press.ctrl or press.alt or press.meta { return }
    if press.key == "Enter" {
      label = replace(edit @typed, "")
      if label.is_blank() { return }
      press.prevent_default()
      on.scan(label)
    } else if press.key == "Escape" {
      start_over()
    } else if press.key.char_count() == 1 {
      @typed += press.key

      // A space by itself still ticks a box or presses a button.
      if not @typed.is_blank() { press.prevent_default() }
    }
  }
}

// Moves to a field and selects all of its text, so that the next scan replaces it.
pub fn select_text(id: Str) {
  field = document.get_element_by_id(id)?.as<HTMLInputElement>() else panic("the field is drawn")
  field.focus()
  field.select()
}
