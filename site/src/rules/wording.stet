// The phrases that the log and the screens share.
import ./grades { Grade }
import ./kinds { Kind }
import ./parts { Measurement, Part }
import ./register { Refusal, Register }

// Joins items as a sentence does, as in "a, b and c".
pub fn list(items: [Text]) -> Text {
  if items.size < 2 { return items.join("") }
  "{items[..items.size - 1].join(", ")} and {items[items.size - 1]}"
}

pub fn grade(of: Grade) -> Text {
  if of.is_pass() { "grade {of.label}" } else { of.label.lower_ascii() }
}

// Whole readings are written without their decimals.
pub fn figure(reading: grades.Reading) -> Text {
  text = "{reading}"
  text.strip_suffix(".00") else text
}

pub fn measurement(kind: Kind, measured: Measurement) -> Text {
  reading = "{figure(measured.reading)} {kind.gauge().unit}"
  if measured.volts is some(volts) { "{reading} at {volts} V" } else { reading }
}

pub fn place(register: Register, part: Part) -> Text {
  match part.place {
    :stock => "In stock"
    :fitted(assembly, slot) =>
      "{assembly}, {register.parts[assembly].kind.slot_name(slot).lower_ascii()}"
    :lost(module) => "Lost with the glue of {module}"
    :scrapped => if part.kind is :module { "Dismantled" } else { "Scrapped" }
  }
}

pub fn refusal(reason: Refusal) -> Text {
  match reason {
    :bad_serial(_) => "A serial has 1 to 32 letters, digits, hyphens or underscores."
    :serial_taken(serial) => "{serial} is already in the register."
    :unknown(serial) => "{serial} isn't in the register."
    :gone(serial) => "{serial} has been written off."
    :wrong_measurement(_) => "A sensor's test needs a voltage, and no other test has one."
    :not_in_stock(serial) => "{serial} isn't in stock."
    :not_passed(serial) => "{serial} hasn't passed its tests."
    :wrong_kind(serial) => "{serial} doesn't fit that slot."
    :slot_taken(serial) => "{serial} is already in that slot."
    :not_fitted(serial) => "{serial} isn't fitted in anything."
    :not_empty(serial) => "{serial} still has parts in it."
  }
}
