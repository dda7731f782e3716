// What someone should look into, with the most serious first.
import ./grading { failures, has_failed, is_failed_on, is_support_over_limit, lacks, own_grade }
import ./kinds { ring_of }
import ./matching { Tolerance }
import ./parts { Part }
import ./register { Register }
import ./wording

pub type Severity = failure | doubt | chore

pub data Finding { key serial: Text, severity: Severity, text: Text }

// Loose sensors and boards are left out, since a bad one can't be fitted and so does no harm.
pub fn all(register: Register, tolerance: Tolerance) -> List<Finding> {
  // The failures are exactly the parts in use that have a failed reading. A support's counts even
  // if it's void.
  claim every serial, part in register.parts {
    result.any(it => it.serial == serial and it.severity == :failure)
      == ((own_grade(part, register.criteria) == :failed
          or is_support_over_limit(part, register.criteria))
        and (part.place is :fitted(_, _)
          or (part.place == :stock and part.kind is :module | :support)))
  }

  in_use = register.select(
    part => part.parent() is not none or (part.kind.is_assembly() and not part.is_gone())
  )
  found = in_use.filter_map(part => {
    (severity, text) = try worst_trouble(register, part, tolerance)
    Finding { serial: part.serial, severity, text: text + gaps(register, part) }
  })

  found.sorted_by(finding => Int(finding.severity))
}

fn worst_trouble(register: Register, part: Part, tolerance: Tolerance) -> (Severity, Text)? {
  claim (result is some((:failure, _)))
    == (own_grade(part, register.criteria) == :failed
      or is_support_over_limit(part, register.criteria))

  if has_failed(part, register.criteria) { return (:failure, failure(register, part)) }
  grade = register.grade(part.serial)
  if part.kind is :module
      and part.place is :fitted(_, slot)
      and grade.is_pass()
      and not grade.meets(ring_of(slot).needs) {
    return (:doubt, "Grade {grade.label} is too low for the {ring_of(slot).name} ring.")
  }

  spread = matching.spread(register.voltages(register.parts_in(part.serial)))
  if spread > tolerance { return (:doubt, "Its sensors are {spread} V apart.") }
  (:chore, try chore(register, part))
}

// This doesn't say that a test was failed, since the reading may have passed until its limits
// changed.
fn failure(register: Register, part: Part) -> Text {
  fails_on = "Fails on {wording.names(failures(part, register.criteria))}"
  around = register.assemblies_around(part.serial)
  if not around.is_empty() {
    return "{fails_on}, and takes {wording.list(around)} with it."
  }

  if own_grade(part, register.criteria) == :failed { return "{fails_on}." }
  "{fails_on}, as measured before its modules changed."
}

// A support's empty positions aren't a chore, since the plan deals with those.
fn chore(register: Register, part: Part) -> Text? {
  if part.slots.has(none) {
    return if part.kind is :module { "Has an empty slot." } else { none }
  }

  lacking = register.criteria.of(part.kind).filter(it => lacks(part, it))
  if lacking.is_empty() { return none }
  if part.tests.is_empty() { return "Is waiting for its first test." }
  if lacking.any(it => part.last_reading(it) is not none) {
    "Needs a retest, since its parts have changed."
  } else {
    "Needs another test."
  }
}

// A support's void failure is missing too, but has been named already.
fn gaps(register: Register, part: Part) -> Text {
  lacking =
    register.criteria.of(part.kind).filter(it => lacks(part, it) and not is_failed_on(part, it))
  if lacking.is_empty() { "" } else { " {wording.missing(lacking)}." }
}
