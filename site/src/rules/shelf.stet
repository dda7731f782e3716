// The usable stock, from which the plan takes parts as it finds a use for them.
import ./grades { Grade }
import ./grading { own_grade }
import ./job_rules { is_ready }
import ./kinds { Kind, Ring }
import ./leftovers { alike_are_allowed, alike_count, has_no_new_set, has_no_set_for }
import ./matching { Sensor, Tolerance, takes_each_once, times_in }
import ./plan_rules { are_sensors_for, awaits_test, completes, could_earn, is_usable, will_do }
import ./planning { in_stock, prospect, usable_sensors }
import ./register { Register, earns, is_fitted_in }

// A board or a module in stock that the plan hasn't yet found a use for.
pub data ShelfItem { serial: Text, grade: Grade }

pub data Shelf {
  tested_modules: List<ShelfItem>,
  untested_modules: List<ShelfItem>,
  sensors: List<Sensor>,
  readouts: List<ShelfItem>,
  powers: List<ShelfItem>,
}

pub spec fn times_on(shelf: Shelf, serial: Text) -> Int {
  times_among(shelf.tested_modules, serial)
    + times_among(shelf.untested_modules, serial)
    + times_loose(shelf, serial)
}

pub spec fn times_loose(shelf: Shelf, serial: Text) -> Int {
  times_in(shelf.sensors, serial)
    + times_among(shelf.readouts, serial)
    + times_among(shelf.powers, serial)
}

pub spec fn times_among(items: [ShelfItem], serial: Text) -> Int {
  items.count(it => it.serial == serial)
}

pub spec fn has_item(items: [ShelfItem], serial: Text) -> Bool {
  items.any(it => it.serial == serial)
}

// Each part on the shelf is in stock, and has the grade that the shelf says.
pub spec fn is_true_to(shelf: Shelf, register: Register) -> Bool {
  (every it in shelf.tested_modules { is_passed_item(register, it, :module) })
    and (every it in shelf.untested_modules { is_untested_item(register, it) })
    and (every it in shelf.sensors { is_usable(register, it) })
    and (every it in shelf.readouts { is_passed_item(register, it, :readout) })
    and every it in shelf.powers { is_passed_item(register, it, :power) }
}

pub spec fn gains_nothing(before: Shelf, after: Shelf) -> Bool {
  (every it in after.tested_modules { before.tested_modules.has(it) })
    and (every it in after.untested_modules { before.untested_modules.has(it) })
    and (every it in after.sensors { before.sensors.has(it) })
    and (every it in after.readouts { before.readouts.has(it) })
    and every it in after.powers { before.powers.has(it) }
}

pub fn shelf_of(register: Register) -> Shelf {
  claim is_true_to(result, register)
  claim every it: Sensor {
    if is_usable(register, it) { result.sensors.has(it) }
  }

  claim every it: Text {
    if will_do(register, it, :readout, :c) { has_item(result.readouts, it) }
  }

  claim every it: Text {
    if will_do(register, it, :power, :c) { has_item(result.powers, it) }
  }

  claim every it: Text {
    if is_ready(register, it, :module) { has_item(result.tested_modules, it) }
  }

  claim every it: Text {
    if awaits_test(register, it) { has_item(result.untested_modules, it) }
  }

  claim every serial: Text { times_on(result, serial) <= 1 }

  Shelf {
    tested_modules: passed(register, :module),
    untested_modules: untested_modules(register),
    sensors: usable_sensors(register),
    readouts: passed(register, :readout),
    powers: passed(register, :power),
  }
}

fn passed(register: Register, kind: Kind) -> List<ShelfItem> {
  claim every it: Text { times_among(result, it) == Int(is_ready(register, it, kind)) }

  claim every item in result { is_passed_item(register, item, kind) }

  var found = List<ShelfItem>()
  stocked = in_stock(register, kind)
  for at, part in stocked {
    invariant every it: Text {
      times_among(found, it)
        == Int(earns(register, it, :c) and any i in 0..at { stocked[i].serial == it })
    }

    grade = register.grade(part.serial)
    if grade.is_pass() { found.push(ShelfItem { serial: part.serial, grade }) }
  }

  found
}

// An untested module is listed with the best grade that it could get.
fn untested_modules(register: Register) -> List<ShelfItem> {
  claim every it: Text { times_among(result, it) == Int(awaits_test(register, it)) }

  claim every item in result { is_untested_item(register, item) }

  var found = List<ShelfItem>()
  stocked = in_stock(register, :module)
  for at, part in stocked {
    invariant every it: Text {
      times_among(found, it)
        == Int(awaits_test(register, it) and any i in 0..at { stocked[i].serial == it })
    }

    if part.slots.has(none) or register.grade(part.serial) != :pending { continue }
    found.push(ShelfItem { serial: part.serial, grade: prospect(register, part.serial) })
  }

  found
}

pub spec fn is_passed_item(register: Register, item: ShelfItem, kind: Kind) -> Bool {
  is_ready(register, item.serial, kind)
    and (kind.is_assembly()
      or (register.parts.get(item.serial) is some(part)
        and own_grade(part, register.criteria) == item.grade))
    and every needed: Grade {
      item.grade.meets(needed) == earns(register, item.serial, needed)
    }
}

pub spec fn is_untested_item(register: Register, item: ShelfItem) -> Bool {
  awaits_test(register, item.serial) and every needed: Grade {
    item.grade.meets(needed) == could_earn(register, item.serial, needed)
  }
}

pub fn take_cheapest(edit from: List<ShelfItem>, needed: Grade) -> Text? {
  claim (result is none) == every item in old from { not item.grade.meets(needed) }
  claim if result is some(serial) {
    any taken in old from {
      taken.serial == serial and taken.grade.meets(needed) and every other in old from {
        if other.grade.meets(needed) { other.grade.meets(taken.grade) }
      }
    }
  }

  claim every it: Text {
    times_among(from, it) + Int(result == it) <= times_among(old from, it)
  }

  claim every item in from { old from.has(item) }

  claim every item in old from { from.has(item) or result == item.serial }

  chosen = try cheapest(from, needed)
  from.retain(item => item.serial != chosen)
  chosen
}

fn cheapest(from: [ShelfItem], needed: Grade) -> Text? {
  claim if result is some(serial) { times_among(from, serial) > 0 }
  claim if result is some(serial) {
    any item in from { item.serial == serial and item.grade.meets(needed) }
  }

  enough = from.filter(item => item.grade.meets(needed))
  enough.min_by(item => item.grade.rank)?.serial
}

// Returns a part for each of a module's empty slots, or none if there's a slot that can't be
// filled.
pub fn Shelf.parts_for(
  self,
  register: Register,
  module: Str,
  needed: Grade,
  best: Grade,
  tolerance: Tolerance,
) -> List<Text>? {
  claim if result is some(parts) {
    every it: Text { parts.count_of(it) <= times_loose(self, it) }
  }

  claim if result is some(parts)
      and is_true_to(self, register)
      and needed.is_pass()
      and register.parts[module].kind == :module {
    completes(register, parts, register.parts[module], needed, tolerance)
  }

  claim if result is some(parts) and is_true_to(self, register) {
    has_no_sensor_above(register, parts, best)
  }

  slots = register.parts[module].slots
  var found = List<Text>()
  missing = slots[..kinds.sensors_per_module].count(it => it is none)
  if missing > 0 {
    found = try @sensors_for(register, module, missing, needed, best, tolerance)
  }

  spec sensors = found

  if slots[kinds.readout_slot] is none { found.push(try cheapest(@readouts, needed)) }
  if slots[kinds.power_slot] is none { found.push(try cheapest(@powers, needed)) }
  prove found[..missing] == sensors
  found
}

fn Shelf.sensors_for(
  self,
  register: Register,
  module: Str,
  count: Size,
  needed: Grade,
  best: Grade,
  tolerance: Tolerance,
) -> List<Text>? {
  claim if result is some(found) {
    found.size == count and every it: Text { found.count_of(it) <= times_in(@sensors, it) }
  }

  claim if result is some(found) and every it in @sensors { is_usable(register, it) } {
    are_sensors_for(register, found, module, needed, tolerance)
      and has_no_sensor_above(register, found, best)
  }

  staying = register.voltages(register.parts_in(module))
  prove every it, part in register.parts {
    if is_fitted_in(register.parts, it, module) and part.volts() is some(volts) {
      staying.has(volts)
    }
  }

  picked = try matching.pick_partners(@sensors_between(needed, best), staying, count, tolerance)
  prove takes_each_once(picked, @sensors)
  found = picked.map(sensor => sensor.serial)
  prove every it: Text { found.count_of(it) == times_in(picked, it) }
  prove every sensor in picked {
    @sensors.has(sensor) and sensor.grade.meets(needed) and best.meets(sensor.grade)
  }

  prove every it in found {
    any sensor in picked { sensor.serial == it }
  }

  spec is_true = every it in @sensors { is_usable(register, it) }
  prove every it in found {
    if is_true { will_do(register, it, :sensor, needed) }
  }

  prove every it, part in register.parts {
    if is_true
        and (found.has(it) or is_fitted_in(register.parts, it, module))
        and part.volts() is some(volts) {
      (picked.map(sensor => sensor.volts) + staying).has(volts)
    }
  }

  found
}

pub fn Shelf.remove(edit self, serials: [Text]) {
  claim every tolerance: Int { has_no_new_set(old @sensors, @sensors, tolerance) }
  claim every it: Text {
    times_loose(self, it) <= if serials.has(it) { 0 } else { times_loose(old self, it) }
  }

  claim gains_nothing(old self, self)

  claim every it in old @sensors { @sensors.has(it) or serials.has(it.serial) }
  claim every it in old @readouts { @readouts.has(it) or serials.has(it.serial) }
  claim every it in old @powers { @powers.has(it) or serials.has(it.serial) }

  @sensors.retain(sensor => not serials.has(sensor.serial))
  @readouts.retain(board => not serials.has(board.serial))
  @powers.retain(board => not serials.has(board.serial))
}

fn Shelf.sensors_between(self, needed: Grade, best: Grade) -> List<Sensor> {
  claim takes_each_once(result, @sensors)

  @sensors.filter(sensor => sensor.grade.meets(needed) and best.meets(sensor.grade))
}

pub fn Shelf.take_boards(edit self, needed: Grade) -> (Text?, Text?) {
  claim gains_nothing(old self, self)
  claim every it: Text {
    times_on(self, it) + Int(result.0 == it) + Int(result.1 == it) <= times_on(old self, it)
  }

  claim every register: Register {
    if is_true_to(old self, register) {
      (if result.0 is some(board) { will_do(register, board, :readout, needed) })
        and if result.1 is some(board) { will_do(register, board, :power, needed) }
    }
  }

  claim every register: Register {
    if is_true_to(old self, register) {
      is_cheapest(register, old @readouts, result.0, :readout, needed)
        and is_cheapest(register, old @powers, result.1, :power, needed)
    }
  }

  claim every it in old @readouts { @readouts.has(it) or result.0 == it.serial }
  claim every it in old @powers { @powers.has(it) or result.1 == it.serial }

  (take_cheapest(edit @readouts, needed), take_cheapest(edit @powers, needed))
}

// When a ring has no more sets of its own, it gets a whole one of a better grade. The rings further
// in have been served by then, so that set would only be a spare.
pub fn Shelf.take_set_for(
  edit self,
  ring: Ring,
  best: Grade,
  tolerance: Tolerance,
) -> List<Sensor>? {
  claim has_no_new_set(old @sensors, @sensors, tolerance)
  claim is_taken(result else [], old @sensors, @sensors)
  claim loses_only(result else [], old @sensors, @sensors)
  claim gains_nothing(old self, self)
  claim if result is some(set) and best.meets(ring.needs) {
    is_set_of(set, old @sensors, ring.needs, tolerance)
  }

  claim if result is some(set) {
    set.all(it => best.meets(it.grade)) or is_whole_set(set, old @sensors, tolerance)
  }

  claim if result is none { has_no_set_for(@sensors, ring, tolerance) }

  if @take_set(ring.needs, best, tolerance) is some(set) { return set }
  for grade in [Grade.c, :b, :a] {
    if not best.meets(grade) and @take_set(grade, grade, tolerance) is some(set) { return set }
  }

  none
}

pub fn Shelf.take_set(
  edit self,
  needed: Grade,
  best: Grade,
  tolerance: Tolerance,
) -> List<Sensor>? {
  claim has_no_new_set(old @sensors, @sensors, tolerance)
  claim is_taken(result else [], old @sensors, @sensors)
  claim loses_only(result else [], old @sensors, @sensors)
  claim gains_nothing(old self, self)
  claim if result is some(set) { is_set_of(set, old @sensors, needed, tolerance) }
  claim if result is none { identical(self, old self) }
  claim if result is none {
    every lowest in @sensors {
      if lowest.grade.meets(needed) and best.meets(lowest.grade) {
        alike_count(@sensors, lowest, tolerance) < 4
      }
    }
  }

  claim if result is some(set) { set.all(it => best.meets(it.grade)) }
  claim if result is some(set) and needed == best { is_whole_set(set, old @sensors, tolerance) }

  allowed = @sensors_between(needed, best)
  prove every lowest in allowed {
    near = matching.in_reach(allowed, lowest.volts, tolerance).size
    alike = alike_count(@sensors, lowest, tolerance)
    if needed == best { alike == near } else { alike <= near }
  } by {
    alike_are_allowed(@sensors, needed, best, lowest, tolerance)
  }

  set = try matching.pick_set(allowed, tolerance)
  prove allowed.has(set[0])
  take_sensors(edit @sensors, set)
}

// Returns the set in order of voltage.
fn take_sensors(edit from: List<Sensor>, set: [Sensor]) -> List<Sensor> {
  claim is_permutation(result, set)
  claim loses_only(result, old from, from)
  claim every it in from { old from.has(it) }
  claim every tolerance: Int { has_no_new_set(old from, from, tolerance) }
  claim if takes_each_once(set, old from) { is_taken(result, old from, from) }

  from.retain(sensor => not set.any(it => it.serial == sensor.serial))

  set.sorted_by(sensor => sensor.volts)
}

pub spec fn is_taken(set: [Sensor], before: [Sensor], after: [Sensor]) -> Bool {
  every it: Text {
    times_in(after, it) + times_in(set, it) <= times_in(before, it)
  }
}

pub spec fn is_set_of(set: [Sensor], pool: [Sensor], needed: Grade, tolerance: Int) -> Bool {
  set.size == 4 and every one in set {
    pool.has(one)
      and one.grade.meets(needed)
      and every other in set { one.volts - other.volts <= tolerance }
  }
}

// The set is all of one grade, and so shows that the pool had four such sensors that match.
pub spec fn is_whole_set(set: [Sensor], pool: [Sensor], tolerance: Int) -> Bool {
  any lowest in pool {
    set.all(it => it.grade == lowest.grade) and alike_count(pool, lowest, tolerance) >= 4
  }
}

pub spec fn has_no_sensor_above(register: Register, serials: [Text], best: Grade) -> Bool {
  every it in serials {
    if register.parts.get(it) is some(part) and part.kind == :sensor {
      best.meets(own_grade(part, register.criteria))
    }
  }
}

pub spec fn loses_only(set: [Sensor], before: [Sensor], after: [Sensor]) -> Bool {
  every sensor in before {
    after.has(sensor) or set.any(it => it.serial == sensor.serial)
  }
}

pub spec fn is_cheapest(
  register: Register,
  boards: [ShelfItem],
  taken: Text?,
  kind: Kind,
  needed: Grade,
) -> Bool {
  every other in boards {
    if will_do(register, other.serial, kind, needed) {
      taken is some(chosen)
        and register.parts.get(chosen) is some(part)
        and will_do(register, other.serial, kind, own_grade(part, register.criteria))
    }
  }
}
