// The phrases that the log and the screens share.
import ./criteria { Criteria, Measurement }
import ./grades { Grade }
import ./grading { deciders, own_grade }
import ./kinds { Kind }
import ./parts { Part }
import ./register { Refusal, Register }
import ./test_order { position_for, would_void }
import ./test_results { TestResult, Volts }

// Joins items as a sentence does, as in "a, b and c".
pub fn list(items: [Text]) -> Text {
  if items.size < 2 { return items.join("") }
  "{items[..items.size - 1].join(", ")} and {items[items.size - 1]}"
}

pub fn grade(of: Grade) -> Text {
  if of.is_pass() { "grade {of.label}" } else { of.label.lower_ascii() }
}

// This is short, as in "failed to A", since it goes in long lists.
pub fn change(from: Grade, to: Grade) -> Text {
  [from, to].map(it => Text(if it.is_pass() { it.label } else { it.name })).join(" to ")
}

// Whole readings are written without their decimals.
pub fn figure(reading: grades.Reading) -> Text {
  text = "{reading}"
  text.strip_suffix(".00") else text
}

pub fn quantity(measurement: Measurement, reading: grades.Reading) -> Text {
  if measurement.unit.is_empty() { figure(reading) } else { "{figure(reading)} {measurement.unit}" }
}

pub fn heading(measurement: Measurement) -> Text {
  if measurement.unit.is_empty() {
    measurement.name
  } else {
    "{measurement.name} ({measurement.unit})"
  }
}

pub fn terms(measurement: Measurement) -> Text {
  "{if measurement.is_required { "required" } else { "optional" }}, {measurement.limits.better.name} is better"
}

pub fn names(measurements: [Measurement]) -> Text { list(measurements.map(it => it.name)) }

// A reading is named only if its kind has several measurements.
pub fn test_result(measurements: [Measurement], measured: TestResult) -> Text {
  is_named = measurements.size > 1
  readings = measurements.filter_map(measurement => {
    amount = quantity(measurement, try measured.reading_of(measurement))
    if is_named { "{measurement.name} {amount}" } else { amount }
  })

  text = readings.join(", ")
  volts = measured.volts else return text
  if is_named { "{text}, operating at {volts} V" } else { "{text} at {volts} V" }
}

// Says why a test that's about to be entered won't count, or which of its readings won't.
pub fn caveat(criteria: Criteria, part: Part, measured: TestResult) -> Text? {
  if would_void(part, measured) {
    return "This test is void, since it was measured before {part.serial}'s parts last changed."
  }

  overridden = criteria.of(part.kind).filter(
    measurement => measured.reading_of(measurement) is not none
      and part.last_test_of(measurement) is some(last)
      and last >= position_for(part, measured)
  )
  if overridden.is_empty() { return none }
  "A later reading of {names(overridden)} counts instead."
}

pub fn voltage_range(voltages: [Volts]) -> Text {
  (some(low), some(high)) = (voltages.min(), voltages.max()) else return "No sensors"
  if low == high { "{low} V" } else { "{low}–{high} V" }
}

// Gives each reading that counts, even if they're from different tests.
pub fn latest_test(criteria: Criteria, part: Part) -> Text {
  if part.tests.is_empty() { return "Not tested" }
  if not part.has_valid_test() { return "Tests void" }
  measurements = criteria.of(part.kind)
  readings = measurements.filter_map(it => (it.id, try part.valid_reading(it)))
  test_result(measurements, TestResult { readings, volts: part.volts() })
}

// Says why a part has the grade that it has.
pub fn verdict(register: Register, part: Part) -> Text {
  if part.is_gone() { return "It has been written off, and can't be used again." }
  overall = register.grade(part.serial)
  empty = part.slots.count(it => it is none)
  if overall == :pending and empty > 0 {
    return "Pending, with {empty.with_noun("slot", "slots")} to fill."
  }

  heading = if overall.is_pass() { "Grade {overall.label}" } else { Text(overall.label) }
  if own_grade(part, register.criteria) != overall {
    worst = register.parts_in(part.serial).filter(it => register.grade(it) == overall)
    return "{heading}, because of {list(worst)}."
  }

  deciders = deciders(part, register.criteria)
  if overall == :failed { return "Failed on {names(deciders)}." }
  if overall != :pending {
    is_one_test = register.criteria.of(part.kind).size == 1
    return "{heading} on its latest {if is_one_test { "test" } else { "readings" }}."
  }

  if part.tests.is_empty() { return "Pending until it's tested." }
  if part.has_valid_test() {
    "Pending, since {missing(deciders)}."
  } else {
    "Pending, since its parts have changed and its tests are void."
  }
}

pub fn missing(measurements: [Measurement]) -> Text {
  "{names(measurements)} {if measurements.size == 1 { "is" } else { "are" }} missing"
}

pub fn deleted(serial: Str) -> Text { "{serial} has been deleted in another tab." }

pub fn place(register: Register, part: Part) -> Text {
  match part.place {
    :stock => if part.kind is :support { "In the detector" } else { "In stock" }
    :fitted(assembly, slot) =>
      "{assembly}, {register.parts[assembly].kind.slot_name(slot).lower_ascii()}"
    :lost(module) => "Lost with the glue of {module}"
    :scrapped => if part.kind is :module { "Dismantled" } else { "Scrapped" }
  }
}

pub fn refusal(reason: Refusal) -> Text {
  match reason {
    :bad_serial(_) => "A serial has 1 to 32 letters, digits, hyphens or underscores."
    :serial_taken(serial) => "{serial} is already in the register."
    :unknown(serial) => "{serial} isn't in the register."
    :gone(serial) => "{serial} has been written off."
    :wrong_voltage(_) => "A sensor's test needs a voltage, and no other test has one."
    :stray_reading(serial) => "{serial}'s test has a reading that isn't in the criteria."
    :future_time => "That time is in the future."
    :not_in_stock(serial) => "{serial} isn't in stock."
    :not_passed(serial) => "{serial} hasn't passed its tests."
    :wrong_kind(serial) => "{serial} doesn't fit that slot."
    :slot_taken(serial) => "{serial} is already in that slot."
    :not_fitted(serial) => "{serial} isn't fitted in anything."
    :not_empty(serial) => "{serial} still has parts in it."
    :measurement_kept(name) => "{name} has readings, so it can't be removed."
    :measurement_fixed(name) => "{name} has readings, so its unit and direction can't change."
    :criteria_changed => "Another tab has changed the criteria, so nothing was saved. Discard this change, and start again."
    :preview_changed => "Another tab has changed what this would regrade, so nothing was saved."
  }
}
