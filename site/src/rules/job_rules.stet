// When each job is allowed, and all that it does to the register. Only claims use these.
import ./criteria { Measurement }
import ./entries { Entry }
import ./grading { is_failed_on, is_failed_support, is_support_over_limit }
import ./impact { Regrade }
import ./kinds { Kind }
import ./logbook { Job }
import ./parts { Part, Stamp, Test }
import ./register {
  Parts, Register, dates_removals, earns, is_loose_and_empty, is_new, keeps_records, only_moves,
  only_sets, place_once_out, voids_tests_around,
}
import ./revising { Revision, is_current, is_revised }
import ./salvage { is_dismantled, is_standing_assembly }
import ./serials { is_serial }
import ./test_order { a_late_entry_hides_nothing, is_entered }

// These are the jobs that mustn't be refused.
pub spec fn is_fair(job: Job, stamp: Stamp, register: Register) -> Bool {
  match job {
    :add(serial, _, _) => is_serial(serial) and not register.parts.has(serial)
    :record(serial, measured) => register.parts.get(serial) is some(part)
      and not part.is_gone()
      and (measured.volts is not none) == (part.kind == :sensor)
      and measured.is_of(register.criteria.of(part.kind))
      and (if measured.at is some(at) { at <= stamp.at })
    :build(serial, parts) => is_serial(serial)
      and not register.parts.has(serial)
      and parts.all_distinct(it => it)
      and every slot in 0..parts.size { is_ready(register, parts[slot], Kind.module.takes(slot)) }
    :fit(serial, assembly, slot) => register.parts.get(assembly) is some(parent)
      and not parent.is_gone()
      and is_ready(register, serial, parent.kind.takes(slot))
      and parent.slots.get(slot) is some(none)
    :replace(serial, replacement) => register.parts.get(serial) is some(part)
      and part.place is :fitted(_, _)
      and is_ready(register, replacement, part.kind)
    :remove(serial) => register.parts.get(serial)?.place is some(:fitted(_, _))
    :dismantle(serial, _) => is_standing_assembly(register.parts, serial)
    :scrap(serial) | :delete(serial) => is_loose_and_empty(register.parts, serial)
    :revise(revision) => is_current(register, revision)
  }
}

pub spec fn is_ready(register: Register, serial: Text, kind: Kind?) -> Bool {
  register.parts.get(serial) is some(part)
    and kind == part.kind
    and part.place == :stock
    and earns(register, serial, :c)
}

// Each job is done in turn, to what the one before it left, and nothing else happens.
pub spec fn are_done(jobs: [Job], stamp: Stamp, before: Register, after: Register) -> Bool {
  last = jobs.last() else return identical(after, before)
  any between: Register {
    are_done(jobs[..jobs.size - 1], stamp, before, between) and is_done(last, stamp, between, after)
  }
}

pub spec fn is_done(job: Job, stamp: Stamp, earlier: Register, later: Register) -> Bool {
  (before, after) = (earlier.parts, later.parts)
  (job is :revise(_) or later.criteria == earlier.criteria) and match job {
    :add(serial, kind, batch) => after.get(serial) is some(now)
      and is_new(now, kind, batch)
      and now.changed_at is none
      and not before.has(serial)
      and only_sets(before, after, serial, now)
    :record(serial, measured) => before.get(serial) is some(was)
      and after.get(serial) is some(now)
      and is_entered(was, now, Test { measured, stamp })
      and only_sets(before, after, serial, now)
    :build(serial, parts) => is_built(before, after, serial, parts, stamp.at)
    :fit(serial, assembly, slot) => only_moves(before, after, serial, :fitted(assembly, slot))
      and before.has(serial)
      and voids_tests_around(before, after, assembly, stamp.at)
    :replace(serial, replacement) => is_replaced(before, after, serial, replacement, stamp.at)
    :remove(serial) => before.get(serial) is some(was)
      and was.place is :fitted(assembly, _)
      and only_moves(before, after, serial, place_once_out(was))
      and voids_tests_around(before, after, assembly, stamp.at)
    :dismantle(serial, opened) =>
      is_dismantled(before, after, serial, opened) and dates_removals(before, after, stamp.at)
    :scrap(serial) => before.get(serial) is some(was)
      and only_sets(before, after, serial, Part { ..was, place: :scrapped })
    :delete(serial) => only_sets(before, after, serial, none)
    :revise(revision) => is_revised(earlier, later, revision)
  }
}

// No job clears a support's failure, short of a pass of that same measurement that's no older, the
// deletion of its record, or a change of criteria whose preview says so.
pub proof fn only_a_pass_clears_a_support(
  job: Job,
  stamp: Stamp,
  before: Register,
  after: Register,
  support: Text,
  measurement: Measurement,
) {
  require is_done(job, stamp, before, after) and before.criteria.support.has(measurement)
  require before.parts.get(support) is some(was)
    and was.kind == :support
    and is_failed_on(was, measurement)
  claim (after.parts.get(support) is some(now) and is_support_over_limit(now, after.criteria))
    or job == :delete(support)
    or (job is :revise(revision)
      and (before.parts[support].is_gone() or revision.preview.no_longer_failed.has(support)))
    or (job is :record(serial, measured)
      and serial == support
      and measured.reading_of(measurement) is some(reading)
      and measurement.limits.grade(reading).is_pass()
      and every other in before.parts[support].tests {
        if measured.at is some(at) and other.measured.reading_of(measurement) is not none {
          other.measured_at() <= at
        }
      })

  prove is_support_over_limit(before.parts[support], before.criteria)

  if job is :record(serial, measured) and serial == support {
    a_late_entry_hides_nothing(
      before.parts[support],
      after.parts[support],
      Test { measured, stamp },
      measurement,
    )
  }
}

// The new module is in stock and untested, with the parts in its slots in the order given.
pub spec fn is_built(before: Parts, after: Parts, serial: Text, parts: [Text], at: Moment) -> Bool {
  not before.has(serial)
    and after.get(serial) is some(module)
    and is_new(module, :module, "")
    and module.changed_at == (if parts.is_empty() { none } else { some(at) })
    and (every slot in 0..parts.size {
      after.get(parts[slot])?.place is some(:fitted(parent, its_slot))
        and parent == serial
        and its_slot == slot
    })
    and (every it, _ in after { it == serial or before.has(it) })
    and every it, was in before {
      after.get(it) is some(now)
        and now.kind == was.kind
        and now.batch == was.batch
        and now.tests == was.tests
        and (parts.has(it) or now.place == was.place)
    }
}

// The new part is in the old one's slot, the old one is out, and nothing else has moved.
pub spec fn is_replaced(
  before: Parts,
  after: Parts,
  serial: Text,
  replacement: Text,
  at: Moment,
) -> Bool {
  some(outgoing) = before.get(serial) else return false
  :fitted(assembly, _) = outgoing.place else return false
  before.has(replacement)
    and keeps_records(before, after)
    and voids_tests_around(before, after, assembly, at)
    and every it, was in before {
      after.get(it)?.place
        == if it == replacement {
          outgoing.place
        } else if it == serial {
          place_once_out(was)
        } else {
          was.place
        }
    }
}

// The new entries say who did each job and when, and are in the history of the part that it names,
// or of each part that its preview lists. A dated test's also says when it was measured.
pub spec fn logs(jobs: [Job], stamp: Stamp, before: [Entry], after: [Entry]) -> Bool {
  before.is_prefix_of(after) and after.size == before.size + jobs.size and every at, job in jobs {
    entry = after[before.size + at]
    entry.stamp == stamp
      and is_about(entry, job)
      and entry.measured_at == if job is :record(_, measured) { measured.at } else { none }
  }
}

spec fn is_about(entry: Entry, job: Job) -> Bool {
  if job is :revise(revision) {
    entry.criteria_of == revision.kind
      and every it: Text { entry.serials.has(it) == revision.preview.lists(it) }
  } else {
    entry.criteria_of is none and entry.serials.first() == subject(job)
  }
}

spec fn subject(job: Job) -> Text? {
  match job {
    :add(serial, _, _) | :record(serial, _) | :build(serial, _) | :fit(serial, _, _) => serial
    :replace(serial, _) | :remove(serial) | :dismantle(serial, _) => serial
    :scrap(serial) | :delete(serial) => serial
    :revise(_) => none
  }
}

// This is the harm, stated without the job: a change of criteria regrades no part in use or in
// stock that its preview didn't list, and no part's record is any different for it.
pub proof fn new_criteria_surprise_nobody(
  revision: Revision,
  stamp: Stamp,
  before: Register,
  after: Register,
  serial: Text,
) {
  require is_done(:revise(revision), stamp, before, after)
  claim after.parts.get(serial) == before.parts.get(serial)
  claim if before.parts.get(serial) is some(part) and not part.is_gone() {
    revision.preview.lists(serial)
      or (after.grade(serial) == before.grade(serial)
        and is_failed_support(part, after.criteria) == is_failed_support(part, before.criteria))
  }

  if before.parts.get(serial) is some(part) and not part.is_gone() {
    change = Regrade { serial, from: before.grade(serial), to: after.grade(serial) }
    prove change.from == change.to or revision.preview.regrades.has(change)
  }
}
