// Goes to a part by its serial, whether that's typed or comes from a barcode scanner.
import router
import widgets/combobox
import ../rules/parts { tidy_serial }
import ../workshop
import ./labels { GradeMark }

const most_shown = 12

pub view Finder() {
  var typed = ""

  <combobox.Combobox
    aria-label="Find a serial"
    placeholder="Find a serial"
    mode={:auto_highlight}
    text={@typed}
    options={serials_like(tidy_serial(@typed))}
    on.input={@typed = value}
    on.pick={
      @typed = ""
      router.push("/parts/{value}")
    }
  >
    view row(serial) {
      <GradeMark grade={workshop.register.grade(serial)}/>" {serial}"
    }
  </combobox.Combobox>
}

// The shortest come first, so Enter takes an exact match if there is one.
fn serials_like(wanted: Str) -> List<Text> {
  if wanted.is_empty() { return [] }
  var found = workshop.register.parts.keys().filter(serial => serial.contains(wanted))
  found.sort_by(serial => (serial.size, serial[..]))
  found.truncate(most_shown)
  found
}
