// Goes to a part by its serial, whether that's typed or comes from a barcode scanner.
import router
import widgets/combobox
import widgets/toasts
import ../rules/serials { tidy_serial }
import ../rules/wording
import ../workshop
import ./labels { GradeMark }
import ./scanning { select_text }

const most_shown = 12

pub view Finder() {
  var typed = ""
  var is_missed = false

  fn open(serial: Text) {
    @typed = ""
    router.push("/parts/{serial}")
  }

  // The list leaves Enter to the form, unless a row has been moved to with the arrow keys.
  fn open_exact() {
    serial = tidy_serial(@typed)
    if workshop.register.parts.has(serial) {
      open(serial)
    } else if not serial.is_empty() {
      toasts.show(wording.refusal(:unknown(serial)), kind: :error)
      @is_missed = true
      select_text("finder")
    }
  }

  <form on.submit={open_exact()}>
    <combobox.Combobox
      id="finder"
      aria-label="Find a serial"
      placeholder="Find a serial"
      text={@typed}
      options={serials_like(tidy_serial(@typed))}
      on.input={
        @typed = value
        @is_missed = false
      }
      on.mousedown={
        if not @is_missed { return }
        event.prevent_default()
        select_text("finder")
      }
      on.pick={open(value)}
    >
      view row(serial) {
        <GradeMark grade={workshop.register.grade(serial)}/>" {serial}"
      }
    </combobox.Combobox>
  </form>
}

// The shortest come first, which puts an exact match at the top.
fn serials_like(wanted: Str) -> List<Text> {
  if wanted.is_empty() { return [] }
  var found = workshop.register.parts.keys().filter(serial => serial.contains(wanted))
  found.sort_by(serial => (serial.size, serial[..]))
  found.truncate(most_shown)
  found
}
