// The register of parts, and the only code that can change it. The workshop's rules are claims on
// its type, so every method here has to keep them, including any that's added later.
import json { Json }
import ./criteria { Criteria, Measurement, Measurements }
import ./grades { Grade, worse }
import ./grading { own_grade }
import ./kinds { Kind }
import ./parts { Part, Place, Test }
import ./serials { is_serial }
import ./test_order { adds_test, enter, is_all_before, is_entered, is_in_order }
import ./test_results { Volts }

// A case's text is the serial of the part that it's about, or the name of the measurement.
pub type Refusal =
  | bad_serial(Text)
  | serial_taken(Text)
  | unknown(Text)
  | gone(Text)
  | wrong_voltage(Text)
  | stray_reading(Text)
  | future_time
  | not_in_stock(Text)
  | not_passed(Text)
  | wrong_kind(Text)
  | slot_taken(Text)
  | not_fitted(Text)
  | not_empty(Text)
  | measurement_kept(Text)
  | measurement_fixed(Text)
  | criteria_changed
  | preview_changed

pub type Parts = Map<Text, Part>

pub type Register {
  pub readonly parts: Parts = Map(),
  pub readonly criteria: Criteria = criteria.standard,
}
  claim every serial, part in @parts {
    part.serial == serial
      and part.slots.size == part.kind.slot_count()
      and part.void_count <= part.tests.size
  }
  // A slot and the part in it name each other. A part has one place, so it's in at most one slot.
  claim every _, assembly in @parts {
    every slot in 0..assembly.slots.size { is_slot_sound(@parts, assembly, slot) }
  }
  claim every _, part in @parts { is_place_sound(@parts, part) }
  // Every reading is of one of the measurements that its part's kind has.
  claim every _, part in @parts { part.is_tested_by(@criteria.of(part.kind)) }
  claim every method { glue_holds(old @parts, @parts) }
  // This is the harm that the glue's rule prevents, stated without the table of kinds.
  claim every method {
    every serial, was in old @parts {
      if (was.kind is :sensor | :readout) and was.place != :stock {
        @parts.get(serial) is some(now) and now.kind == was.kind and now.place != :stock
      }
    }
  }
  claim every method { changes_void_tests(old @parts, @parts) }

pub Register is Json

fn is_slot_sound(all: Parts, assembly: Part, slot: Size) -> Bool {
  some(some(serial)) = assembly.slots.get(slot) else return true
  part = all.get(serial) else return false
  part.place == :fitted(assembly.serial, slot) and assembly.kind.takes(slot) == part.kind
}

fn is_place_sound(all: Parts, part: Part) -> Bool {
  :fitted(serial, slot) = part.place else return true
  assembly = all.get(serial) else return false
  slot < assembly.slots.size and assembly.slots[slot] == part.serial and not assembly.is_gone()
}

// A glued part stays in its slot or is lost, and a part that's gone stays gone.
spec fn glue_holds(before: Parts, after: Parts) -> Bool {
  every serial, was in before {
    if was.is_gone() or (was.kind.is_glued and was.place != :stock) {
      after.get(serial) is some(now) and (now.place == was.place or now.place is :lost(_))
    }
  }
}

// An assembly's tests become void exactly when something in it changes, and then stay void.
spec fn changes_void_tests(before: Parts, after: Parts) -> Bool {
  every serial, was in before {
    if after.get(serial) is some(now) {
      if has_changed(was, before, after) {
        now.tests == was.tests and now.void_count == was.tests.size
      } else {
        (now.tests == was.tests and now.void_count == was.void_count)
          or any at, test in now.tests { adds_test(was, now, test, at) }
      }
    }
  }
}

// Whether a part has come or gone, either in the assembly's own slots or in those of a part in it.
spec fn has_changed(assembly: Part, before: Parts, after: Parts) -> Bool {
  slots_differ(assembly.serial, before, after) or any slot in 0..assembly.slots.size {
    assembly.slots[slot] is some(inner) and slots_differ(inner, before, after)
  }
}

spec fn slots_differ(serial: Str, before: Parts, after: Parts) -> Bool {
  before.get(serial) is some(was) and after.get(serial) is some(now) and was.slots != now.slots
}

// The record under this serial is now `part`, and every other record is as it was.
pub spec fn only_sets(before: Parts, after: Parts, serial: Text, part: Part?) -> Bool {
  every it: Text {
    after.get(it) == if it == serial { part } else { before.get(it) }
  }
}

// This part is now at `place`, and every other is where it was. The slots follow from the places.
pub spec fn only_moves(before: Parts, after: Parts, serial: Text, place: Place) -> Bool {
  keeps_records(before, after) and every it, was in before {
    after.get(it)?.place == if it == serial { place } else { was.place }
  }
}

// No part is added or forgotten, and each has the kind, batch and tests that it had.
pub spec fn keeps_records(before: Parts, after: Parts) -> Bool {
  (every serial, _ in after { before.has(serial) }) and every serial, was in before {
    after.get(serial) is some(now)
      and now.kind == was.kind
      and now.batch == was.batch
      and now.tests == was.tests
  }
}

// The assembly and the support that it's on have no valid test left, and have changed at this
// moment. No other test is voided, now or when it's entered.
pub spec fn voids_tests_around(before: Parts, after: Parts, assembly: Text, at: Moment) -> Bool {
  every it, was in before {
    after.get(it) is some(now)
      and if it == assembly or is_fitted_in(before, assembly, it) {
        now.void_count == was.tests.size and now.changed_at == was.last_change_with(at)
      } else {
        now.void_count == was.void_count and now.changed_at == was.changed_at
      }
  }
}

// Each assembly that a part has left has changed at this moment, and no time has gone back.
pub spec fn dates_removals(before: Parts, after: Parts, at: Moment) -> Bool {
  every it, was in before {
    after.get(it) is some(now)
      and (now.changed_at == was.changed_at or now.changed_at == was.last_change_with(at))
      and if now.place != was.place and was.place is :fitted(parent, _) {
        after.get(parent)?.changed_at is some(changed) and changed >= at
      }
  }
}

// Where a part goes when it's taken out of its assembly, stated without the table of kinds.
pub spec fn place_once_out(part: Part) -> Place {
  :fitted(assembly, _) = part.place else return part.place
  if part.kind is :sensor | :readout { :lost(assembly) } else { :stock }
}

pub spec fn is_new(part: Part, kind: Kind, batch: Text) -> Bool {
  part.kind == kind and part.batch == batch and part.place == :stock and part.tests.is_empty()
}

pub spec fn is_loose_and_empty(all: Parts, serial: Text) -> Bool {
  all.get(serial) is some(part)
    and part.place == :stock
    and every occupant in part.slots { occupant is none }
}

pub spec fn is_fitted_in(all: Parts, serial: Text, assembly: Text) -> Bool {
  all.get(serial) is some(part) and part.place is :fitted(parent, _) and parent == assembly
}

// Whether a part is in the assembly's own slots, or in those of a module that's on it.
pub spec fn is_inside(all: Parts, serial: Text, assembly: Text) -> Bool {
  all.get(serial) is some(part)
    and part.place is :fitted(parent, _)
    and (parent == assembly or is_fitted_in(all, parent, assembly))
}

// Whether a part, and everything inside it, has at least this grade. An empty slot is pending.
pub spec fn earns(register: Register, serial: Text, needed: Grade) -> Bool {
  every it, part in register.parts {
    if it == serial or is_inside(register.parts, it, serial) {
      own_grade(part, register.criteria).meets(needed)
        and (Grade.pending.meets(needed) or not part.slots.has(none))
    }
  }
}

pub fn Register.new() -> Register { Register {} }

pub fn Register.part(self, serial: Str) -> read Part {
  @parts.get(serial) else fail Refusal.unknown(serial)
}

// Suggests a serial for a new part, one past the highest that has the usual prefix.
pub fn Register.next_serial(self, kind: Kind) -> Text {
  prefix = "{kind.prefix}-"
  numbers = @parts.filter_map((serial, _) => u32.of(try (try serial.strip_prefix(prefix)).to_int()))
  var number = Int(numbers.max() else 0) + 1
  while @parts.has(prefix + number.zero_pad(3)) { number += 1 }
  prefix + number.zero_pad(3)
}

// Returns the parts that match, in order of serial.
pub fn Register.select(self, is_wanted: fn(Part) -> Bool) -> List<Part> {
  claim every part in result { @parts.get(part.serial) == part and is_wanted(part) }
  claim every _, part in @parts {
    if is_wanted(part) { result.has(part) }
  }

  claim result.all_distinct(part => part.serial)

  var found = List<Part>()
  for _, part in @parts {
    invariant every it in found { @parts.get(it.serial) == it and is_wanted(it) }
    invariant every serial, it in @parts { _rest.has(serial) or not is_wanted(it) or found.has(it) }
    invariant found.all_distinct(it => it.serial) and found.all(it => not _rest.has(it.serial))

    if not is_wanted(part) { continue }

    // These two lemmas are cited to keep the search short.
    proof distinct_push(found, part, it => it.serial)
    found.push(part)
  }

  spec unsorted = found
  found.sort_by(part => part.serial[..])
  proof permutation_distinct(found, unsorted, it => it.serial)
  found
}

// Returns the parts in an assembly's slots, each followed by those inside it.
pub fn Register.contents(self, serial: Str) -> List<Text> {
  claim every it: Text { result.has(it) == is_inside(@parts, it, serial) }

  @parts_in(serial).flat_map(inner => [inner] + @parts_in(inner))
}

// Returns the parts in an assembly's own slots.
pub fn Register.parts_in(self, serial: Str) -> List<Text> {
  claim every it: Text { result.has(it) == is_fitted_in(@parts, it, serial) }

  part = @parts.get(serial) else return []
  part.slots.filter_map(it => it)
}

// Returns the operating voltages of the sensors among these parts.
pub fn Register.voltages(self, serials: [Text]) -> List<Volts> {
  claim every volts: Volts {
    result.has(volts) == any it in serials { @parts.get(it)?.volts() == volts }
  }

  serials.filter_map(serial => @parts.get(serial)?.volts())
}

// Returns the assemblies that a part is in, with the nearest first.
pub fn Register.assemblies_around(self, serial: Str) -> List<Text> {
  claim every it: Text { result.has(it) == is_inside(@parts, serial, it) }

  inner = @parts.get(serial)?.parent() else return []
  if @parts[inner].parent() is some(outer) { [inner, outer] } else { [inner] }
}

pub fn Register.has_valid_test(self, serial: Str) -> Bool {
  @parts.get(serial) is some(part) and part.has_valid_test()
}

// A part's grade is the worst of its own measurements and of everything in it. An empty slot is
// pending.
pub fn Register.grade(self, serial: Str) -> Grade {
  claim terminates
  decreases @parts.get(serial)?.kind.depth else 0
  claim if @parts.get(serial) is some(part) {
    own_grade(part, @criteria).meets(result) and every occupant in part.slots {
      if occupant is some(inner) { @grade(inner).meets(result) } else { not result.is_pass() }
    }
  }

  // Nothing hides a failed part, not even a missing test.
  claim if @parts.get(serial) is some(part) {
    every occupant in part.slots {
      if occupant is some(inner) and @grade(inner) == :failed { result == :failed }
    }
  }

  // The grade is never lower than it has to be.
  claim if @parts.get(serial) is some(part) {
    result == own_grade(part, @criteria) or any occupant in part.slots {
      result == if occupant is some(inner) { @grade(inner) } else { :pending }
    }
  }

  claim if @parts.has(serial) {
    every needed: Grade { result.meets(needed) == earns(self, serial, needed) }
  }

  part = @parts.get(serial) else return :pending
  var grade = own_grade(part, @criteria)
  for slot, occupant in part.slots {
    invariant every needed: Grade {
      grade.meets(needed)
        == (own_grade(part, @criteria).meets(needed) and every done in part.slots[..slot] {
          if done is some(inner) { earns(self, inner, needed) } else { Grade.pending.meets(needed) }
        })
    }

    // What's in a slot has fewer layers than its assembly, which is why the recursion ends.
    prove is_slot_sound(@parts, part, slot)
    grade = worse(grade, if occupant is some(inner) { @grade(inner) } else { :pending })
  }

  prove every needed: Grade { grade.meets(needed) == earns(self, serial, needed) } by {
    earns_by_slots(self, serial, needed)
  }

  grade
}

proof fn earns_by_slots(register: Register, serial: Text, needed: Grade) {
  spec all = register.parts

  require all.has(serial)

  claim earns(register, serial, needed)
    == (own_grade(all[serial], register.criteria).meets(needed)
      and every occupant in all[serial].slots {
        if occupant is some(inner) {
          earns(register, inner, needed)
        } else {
          Grade.pending.meets(needed)
        }
      })

  prove every inner: Text {
    all[serial].slots.has(inner) == is_fitted_in(all, inner, serial)
  }

  prove every _, part in all {
    if part.place is :fitted(parent, _) { all[parent].kind.depth == part.kind.depth + 1 }
  }

  prove every it: Text {
    every inner: Text {
      if is_fitted_in(all, inner, serial) and is_inside(all, it, inner) {
        is_fitted_in(all, it, inner)
      }
    }
  }
}

pub fn Register.add(edit self, serial: Str, kind: Kind, batch: Str = "") {
  claim succeeds == (is_serial(serial) and not (old @parts).has(serial))
  claim if fails { identical(self, old self) }
  claim if succeeds { only_sets(old @parts, @parts, serial, @parts[serial]) }
  claim if succeeds {
    is_loose_and_empty(@parts, serial)
      and is_new(@parts[serial], kind, batch)
      and @parts[serial].changed_at is none
  }

  if not is_serial(serial) { fail Refusal.bad_serial(serial) }
  if @parts.has(serial) { fail Refusal.serial_taken(serial) }
  @parts[serial] = Part { serial, kind, batch, slots: List.filled(kind.slot_count(), none) }
}

pub fn Register.record(edit self, serial: Str, take test: Test) {
  claim succeeds
    == ((old @parts).get(serial) is some(was)
      and not was.is_gone()
      and (test.measured.volts is not none) == (was.kind == :sensor)
      and test.measured.is_of(@criteria.of(was.kind))
      and test.measured_at() <= test.stamp.at)
  claim if fails { identical(self, old self) }
  claim if succeeds and (old @parts).get(serial) is some(was) {
    is_entered(was, @parts[serial], test) and only_sets(old @parts, @parts, serial, @parts[serial])
  }

  // A reading that's measured now always counts, even if the earlier ones are void, and it replaces
  // no other.
  claim if succeeds and test.measured.at is none and (old @parts).get(serial) is some(was) {
    every measurement: Measurement {
      @parts[serial].valid_reading(measurement)
        == if test.measured.reading_of(measurement) is some(reading) {
          some(reading)
        } else {
          was.valid_reading(measurement)
        }
    }
  }

  part = @part(serial)
  if part.is_gone() { fail Refusal.gone(serial) }
  if (test.measured.volts is none) == (part.kind is :sensor) { fail Refusal.wrong_voltage(serial) }

  if not test.measured.is_of(@criteria.of(part.kind)) { fail Refusal.stray_reading(serial) }
  if test.measured_at() > test.stamp.at { fail Refusal.future_time }
  enter(edit @parts[serial], test)
}

// Puts a part from stock into an empty slot. It has to have passed its tests.
pub fn Register.fit(edit self, serial: Str, assembly: Str, slot: Size, at: Moment) {
  claim succeeds
    == ((old @parts).get(serial) is some(part)
      and part.place == :stock
      and (old self).grade(serial).is_pass()
      and (old @parts).get(assembly) is some(parent)
      and not parent.is_gone()
      and parent.kind.takes(slot) == part.kind
      and parent.slots[slot] is none)
  claim if fails {
    identical(self, old self)
  } else {
    @parts[serial].place == :fitted(assembly, slot)
  }

  claim if succeeds {
    only_moves(old @parts, @parts, serial, :fitted(assembly, slot))
      and voids_tests_around(old @parts, @parts, assembly, at)
  }

  part = @part(serial)
  parent = @part(assembly)
  if parent.is_gone() { fail Refusal.gone(assembly) }
  if part.place != :stock { fail Refusal.not_in_stock(serial) }
  if parent.kind.takes(slot) != part.kind { fail Refusal.wrong_kind(serial) }
  if parent.slots[slot] is some(other) { fail Refusal.slot_taken(other) }
  if not @grade(serial).is_pass() { fail Refusal.not_passed(serial) }

  @parts[serial].place = :fitted(assembly, slot)
  prove every it: Text {
    is_fitted_in(@parts, assembly, it) == is_fitted_in(old @parts, assembly, it)
  }

  change_slot(edit @parts, assembly, slot, serial, at)
  prove voids_tests_around(old @parts, @parts, assembly, at)
  prove every it: Text { slots_differ(it, old @parts, @parts) == (it == assembly) }
  prove every it, was in old @parts {
    has_changed(was, old @parts, @parts)
      == (it == assembly or is_fitted_in(old @parts, assembly, it))
  }
}

// Takes a part out of its slot. A bolted one goes back to stock, and a glued one is lost.
pub fn Register.remove(edit self, serial: Str, at: Moment) {
  claim succeeds == ((old @parts).get(serial)?.place is some(:fitted(_, _)))
  claim if fails { identical(self, old self) }
  claim if succeeds {
    if @parts[serial].kind.is_glued {
      @parts[serial].place is :lost(_)
    } else {
      @parts[serial].place == :stock
    }
  }

  claim if (old @parts).get(serial) is some(was) and was.place is :fitted(parent, _) {
    only_moves(old @parts, @parts, serial, place_once_out(was))
      and voids_tests_around(old @parts, @parts, parent, at)
  }

  claim every it, was in old @parts {
    is_fitted_in(old @parts, serial, it) or @parts.get(it)?.slots == was.slots
  }

  :fitted(assembly, slot) = copy @part(serial).place else fail Refusal.not_fitted(serial)
  @parts[serial].place = if @parts[serial].kind.is_glued { :lost(assembly) } else { :stock }
  prove every it: Text {
    is_fitted_in(@parts, assembly, it) == is_fitted_in(old @parts, assembly, it)
  }

  change_slot(edit @parts, assembly, slot, none, at)
  prove voids_tests_around(old @parts, @parts, assembly, at)
  prove every it, now in @parts {
    every other in 0..now.slots.size {
      if now.slots[other] is some(inner) {
        inner != serial
          and is_slot_sound(old @parts, (old @parts)[it], other)
          and (old @parts)[it].slots[other] == inner
      }
    }
  }

  prove every it: Text { slots_differ(it, old @parts, @parts) == (it == assembly) }
  prove every it, was in old @parts {
    has_changed(was, old @parts, @parts)
      == (it == assembly or is_fitted_in(old @parts, assembly, it))
  }
}

// The tests of the assembly, and of the support that it's on, were of something that no longer
// exists.
fn change_slot(edit all: Parts, serial: Str, slot: Size, take occupant: Text?, at: Moment) {
  claim every it, now in all {
    (old all).get(it) is some(was)
      and now
        == Part { ..was, slots: now.slots, void_count: now.void_count, changed_at: now.changed_at }
  }

  claim voids_tests_around(old all, all, serial, at)
  claim every it, was in old all { it == serial or all.get(it)?.slots == was.slots }

  all[serial].slots[slot] = occupant
  void_tests(edit all[serial], at)
  if all[serial].parent() is some(outer) { void_tests(edit all[outer], at) }
}

fn void_tests(edit assembly: Part, at: Moment) {
  claim assembly == Part {
    ..old assembly,
    void_count: (old assembly).tests.size,
    changed_at: (old assembly).last_change_with(at),
  }

  claim if is_in_order(old assembly) and is_all_before(old assembly, at) { is_in_order(assembly) }

  assembly.void_count = assembly.tests.size
  assembly.changed_at = assembly.last_change_with(at)
}

// Says when an assembly changed, for a register that was saved without those times.
pub fn Register.date_change(edit self, serial: Str, at: Moment) {
  claim if (old @parts).get(serial) is some(was) {
    only_sets(old @parts, @parts, serial, Part { ..was, changed_at: was.last_change_with(at) })
  }

  if edit @parts.get(serial) is some(part) { part.changed_at = part.last_change_with(at) }
}

// Writes off a part that's in stock, and keeps its record.
pub fn Register.scrap(edit self, serial: Str) {
  claim succeeds == is_loose_and_empty(old @parts, serial)
  claim if fails { identical(self, old self) }
  claim if succeeds and (old @parts).get(serial) is some(was) {
    only_sets(old @parts, @parts, serial, Part { ..was, place: :scrapped })
  }

  @check_loose(serial)
  @parts[serial].place = :scrapped
}

// Forgets a part that was registered by mistake.
pub fn Register.delete(edit self, serial: Str) {
  claim succeeds == is_loose_and_empty(old @parts, serial)
  claim if fails { identical(self, old self) } else { only_sets(old @parts, @parts, serial, none) }

  @check_loose(serial)
  @parts.swap_remove(serial)
}

fn Register.check_loose(self, serial: Str) {
  part = @part(serial)
  if part.place != :stock { fail Refusal.not_in_stock(serial) }
  if part.slots.any(it => it is not none) { fail Refusal.not_empty(serial) }
}

// Whether any part has a reading of this measurement, even a void one or a written-off part's.
pub fn Register.has_readings(self, kind: Kind, measurement: Measurement) -> Bool {
  claim result == is_measured(@parts, kind, measurement)

  @parts.any(
    (_, part) => part.kind == kind
      and part.tests.any(test => test.measured.reading_of(measurement) is not none)
  )
}

pub spec fn is_measured(all: Parts, kind: Kind, measurement: Measurement) -> Bool {
  any _, part in all {
    part.kind == kind and any test in part.tests {
      any pair in test.measured.readings { pair.0 == measurement.id }
    }
  }
}

// Each reading still means what it did: its measurement is there, with its unit and direction.
pub spec fn keeps_readings(register: Register, kind: Kind, measurements: [Measurement]) -> Bool {
  every was in register.criteria.of(kind) {
    if is_measured(register.parts, kind, was) {
      any now in measurements {
        now.id == was.id and now.unit == was.unit and now.limits.better == was.limits.better
      }
    }
  }
}

pub spec fn only_revises(
  before: Criteria,
  after: Criteria,
  kind: Kind,
  measurements: Measurements,
) -> Bool {
  every it: Kind {
    after.of(it) == if it == kind { measurements } else { before.of(it) }
  }
}

// Changes a kind's criteria. No grade is stored, so every part is then graded by the new ones.
pub fn Register.revise(edit self, kind: Kind, measurements: Measurements) {
  claim succeeds == keeps_readings(old self, kind, measurements)
  claim if fails { identical(self, old self) }
  claim if succeeds { only_revises(old @criteria, @criteria, kind, measurements) }

  // It alters no reading, moves no part, and voids or revives no test.
  claim identical(@parts, old @parts)

  for was in @criteria.of(kind) {
    if not @has_readings(kind, was) { continue }
    now = measurements.first_where(it => it.id == was.id)
      else fail Refusal.measurement_kept(was.name)
    if now.unit != was.unit or now.limits.better != was.limits.better {
      fail Refusal.measurement_fixed(was.name)
    }
  }

  edit revised = @criteria.of(kind)
  revised = measurements
}

pub proof fn no_part_is_in_two_slots(
  register: Register,
  first: Text,
  i: Size,
  second: Text,
  j: Size,
) {
  require register.parts.has(first) and i < register.parts[first].slots.size
  require register.parts.has(second) and j < register.parts[second].slots.size
  claim if register.parts[first].slots[i] is some(occupant)
      and register.parts[second].slots[j] == occupant {
    first == second and i == j
  }
}

// A part's grade depends on nothing but its own measurements and what's inside it.
pub proof fn grade_follows_contents(before: Register, after: Register, serial: Text) {
  require every it: Text {
    is_inside(after.parts, it, serial) == is_inside(before.parts, it, serial)
  }

  require before.parts.has(serial)
  require every it, was in before.parts {
    if it == serial or is_inside(before.parts, it, serial) {
      after.parts.get(it) is some(now)
        and own_grade(now, after.criteria) == own_grade(was, before.criteria)
        and now.slots == was.slots
    }
  }

  claim every needed: Grade {
    earns(after, serial, needed) == earns(before, serial, needed)
  }
}
