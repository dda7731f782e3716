// A scanner types a label's text and Enter, wherever the focus is.
import browser

// A scanner's keys come closer together than this.
const longest_scan_gap = 200ms

// Gathers the scans in a dialog that no text field takes. Otherwise their letters would change a
// select, and their Enter would press a button. The dialog calls `hear` with each key, `start_over`
// when the focus moves, and `press_button` when its button is pressed. It gets `on.press` only if a
// person did that.
pub helper scanner(dialog_id: Str, on.scan: Text, on.press) {
  var typed = ""

  pub fn start_over() { @typed = "" }

  pub fn hear(press: KeyEvent) {
    if press.selection is not none or press.ctrl or press.alt or press.meta { return }
    if press.key == "Enter" {
      label = replace(edit @typed, "")
      if label.is_blank() { return }
      press.prevent_default()
      Window.focus(dialog_id)  // The focus leaves the button, which the scan may disable.
      on.scan(label)
    } else if press.key == "Escape" {
      start_over()
    } else if press.key.char_count() == 1 {
      @typed += press.key

      // A space by itself still ticks a box or presses a button.
      if not @typed.is_blank() { press.prevent_default() }
    }
  }

  // A space presses a button, but may turn out to be the start of a scan.
  pub action press_button() {
    skip if running

    if @typed == " " {
      await sleep(longest_scan_gap)
      if @typed != " " { return }
    }

    start_over()
    await on.press()
  }
}

// Moves to a field and selects all of its text, so that the next scan replaces it.
pub fn select_text(id: Str) {
  field = document.get_element_by_id(id)?.as<HTMLInputElement>() else panic("the field is drawn")
  field.focus()
  field.select()
}
