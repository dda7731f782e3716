// What someone should look into, with the most serious first.
import ./kinds { ring_of }
import ./matching { Tolerance }
import ./parts { Part }
import ./register { Register }
import ./wording

pub type Severity = failure | doubt | chore

pub data Finding { key serial: Text, severity: Severity, text: Text }

// Loose sensors and boards are left out, since a bad one can't be fitted and so does no harm.
pub fn all(register: Register, tolerance: Tolerance) -> List<Finding> {
  // The failures are exactly the parts in use whose own test has failed. A support's counts even
  // if it's void.
  claim every serial, part in register.parts {
    result.any(it => it.serial == serial and it.severity == :failure)
      == ((part.own_grade(register.criteria) == :failed
          or part.is_support_over_limit(register.criteria))
        and (part.place is :fitted(_, _)
          or (part.place == :stock and part.kind is :module | :support)))
  }

  in_use = register.select(
    part => part.holder() is not none or (part.kind.is_assembly() and not part.is_gone())
  )
  found = in_use.filter_map(part => {
    (severity, text) = try worst_trouble(register, part, tolerance)
    Finding { serial: part.serial, severity, text }
  })

  found.sorted_by(finding => Int(finding.severity))
}

fn worst_trouble(register: Register, part: Part, tolerance: Tolerance) -> (Severity, Text)? {
  claim (result is some((:failure, _)))
    == (part.own_grade(register.criteria) == :failed
      or part.is_support_over_limit(register.criteria))

  if part.own_grade(register.criteria) == :failed {
    holders = register.holders(part.serial)
    if holders.is_empty() { return (:failure, "Failed its test.") }
    return (:failure, "Failed a retest, and takes {wording.list(holders)} with it.")
  }

  if part.is_failed_support(register.criteria) {
    return (:failure, "Failed its last test, and hasn't been retested since its modules changed.")
  }

  grade = register.grade(part.serial)
  if part.kind is :module
      and part.place is :fitted(_, slot)
      and grade.is_pass()
      and not grade.meets(ring_of(slot).needs) {
    return (:doubt, "Grade {grade.label} is too low for the {ring_of(slot).name} ring.")
  }

  spread = matching.spread(register.voltages(register.held_by(part.serial)))
  if spread > tolerance { return (:doubt, "Its sensors are {spread} V apart.") }
  (:chore, try chore(register, part))
}

// A support's empty positions aren't a chore, since the plan deals with those.
fn chore(register: Register, part: Part) -> Text? {
  if part.slots.has(none) {
    return if part.kind is :module { "Has an empty slot." } else { none }
  }

  if part.own_grade(register.criteria) != :pending { return none }
  if part.tests.is_empty() {
    "Is waiting for its first test."
  } else {
    "Needs a retest, since its parts have changed."
  }
}
