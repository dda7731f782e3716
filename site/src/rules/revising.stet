// A change to one kind's criteria, and what it does to the grades.
import ./criteria { Criteria, Measurement, Measurements }
import ./grades { Grade }
import ./grading { is_failed_support, is_support_over_limit }
import ./impact { Regrade }
import ./kinds { Kind }
import ./register { Refusal, Register, earns, keeps_readings, only_revises }
import ./wording

pub data Preview {
  regrades: List<Regrade>,
  now_failed: List<Text>,        // These supports would start to count as failed,
  no_longer_failed: List<Text>,  // and these would stop.
}

// `was` and `preview` are what someone saw before they agreed to the change.
pub data Revision { kind: Kind, measurements: Measurements, was: Criteria, preview: Preview }

pub fn Preview.serials(self) -> List<Text> {
  claim every it: Text { result.has(it) == @lists(it) }

  regraded = @regrades.map(change => change.serial)
  regraded + (@now_failed + @no_longer_failed).filter(it => not regraded.has(it))
}

pub spec fn Preview.lists(self, serial: Text) -> Bool {
  @regrades.any(it => it.serial == serial)
    or @now_failed.has(serial)
    or @no_longer_failed.has(serial)
}

// This does the real thing to a copy, so a preview can't differ from what then happens.
pub fn propose(register: Register, kind: Kind, measurements: Measurements) -> Revision {
  claim succeeds == keeps_readings(register, kind, measurements)

  var trial = copy register
  trial.revise(kind, measurements)
  Revision { kind, measurements, was: register.criteria, preview: compare(register, trial) }
}

// Makes the change, unless the criteria or the preview are no longer what was seen.
pub fn apply(edit register: Register, revision: Revision) {
  claim succeeds == is_current(old register, revision)
  claim if fails {
    identical(register, old register)
  } else {
    is_revised(old register, register, revision)
  }

  if register.criteria != revision.was { fail Refusal.criteria_changed }
  var revised = copy register
  revised.revise(revision.kind, revision.measurements)
  if compare(register, revised) != revision.preview { fail Refusal.preview_changed }
  register = revised
}

pub spec fn is_current(register: Register, revision: Revision) -> Bool {
  propose(register, revision.kind, revision.measurements) returns fresh and fresh == revision
}

// Nothing changes but one kind's criteria, and the preview has just what that does.
pub spec fn is_revised(before: Register, after: Register, revision: Revision) -> Bool {
  before.criteria == revision.was
    and only_revises(before.criteria, after.criteria, revision.kind, revision.measurements)
    and identical(after.parts, before.parts)
    and is_full_preview(revision.preview, before, after)
}

fn compare(before: Register, after: Register) -> Preview {
  proved require identical(after.parts, before.parts)
  claim is_full_preview(result, before, after)

  standing = before.select(part => not part.is_gone())
  Preview {
    regrades: standing.filter_map(part => {
      (from, to) = (before.grade(part.serial), after.grade(part.serial))
      if from == to { none } else { some(Regrade { serial: part.serial, from, to }) }
    }),
    now_failed: newly_failed(before, before.criteria, after.criteria),
    no_longer_failed: newly_failed(before, after.criteria, before.criteria),
  }
}

fn newly_failed(register: Register, from: Criteria, to: Criteria) -> List<Text> {
  claim every it: Text { result.has(it) == starts_failing(register, it, from, to) }

  found = register.select(
    part => not part.is_gone() and is_failed_support(part, to) and not is_failed_support(part, from)
  )
  found.map(part => part.serial)
}

pub spec fn is_full_preview(preview: Preview, before: Register, after: Register) -> Bool {
  (every it: Regrade {
    preview.regrades.has(it)
      == (before.parts.get(it.serial)?.place is some(:stock | :fitted(_, _))
        and has_grade(before, it.serial, it.from)
        and has_grade(after, it.serial, it.to)
        and it.from != it.to)
  })
    and every it: Text {
      preview.now_failed.has(it) == starts_failing(before, it, before.criteria, after.criteria)
        and preview.no_longer_failed.has(it)
          == starts_failing(before, it, after.criteria, before.criteria)
    }
}

spec fn has_grade(register: Register, serial: Text, grade: Grade) -> Bool {
  every needed: Grade { grade.meets(needed) == earns(register, serial, needed) }
}

spec fn starts_failing(register: Register, serial: Text, from: Criteria, to: Criteria) -> Bool {
  register.parts.get(serial) is some(part)
    and not part.is_gone()
    and is_support_over_limit(part, to)
    and not is_support_over_limit(part, from)
}

// Returns the log's sentences, which have the old and new values of each measurement that changes.
pub fn Revision.report(self) -> Text {
  earlier = @was.of(@kind)
  var text = "Changed the criteria for {@kind.noun}s."
  for was in earlier {
    if @measurements.first_where(it => it.id == was.id) is some(now) {
      if now != was { text += " {describe(was)} is now {describe(now)}." }
    } else {
      text += " Removed {describe(was)}."
    }
  }

  for now in @measurements {
    if not earlier.any(it => it.id == now.id) { text += " Added {describe(now)}." }
  }

  text
}

fn describe(measurement: Measurement) -> Text {
  limits = measurement.limits
  figures = [limits.a, limits.b, limits.c].map(it => wording.figure(it))
  unit: Text = if measurement.unit.is_empty() { "no unit" } else { measurement.unit }
  "{measurement.name} ({unit}; {wording.terms(measurement)}; limits {wording.list(figures)})"
}
