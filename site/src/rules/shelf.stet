// The usable stock, from which the plan takes parts as it finds a use for them. The terms that its
// claims use are in shelf_rules.stet.
import ./grades { Grade }
import ./job_rules { is_ready }
import ./kinds { Kind, Ring }
import ./leftovers { alike_are_allowed, alike_count, has_no_new_set, has_no_set_for }
import ./matching { Sensor, Tolerance, takes_each_once, times_in }
import ./plan_rules { are_sensors_for, awaits_test, completes, is_usable, will_do }
import ./planning { in_stock, prospect, usable_sensors }
import ./register { Register, earns, is_fitted_in }
import ./shelf_rules {
  gains_nothing, has_item, has_no_sensor_above, is_cheapest, is_passed_item, is_set_of, is_taken,
  is_true_to, is_untested_item, is_whole_set, loses_only, times_among, times_loose, times_on,
}

// A board or a module in stock that the plan hasn't yet found a use for.
pub data ShelfItem { serial: Text, grade: Grade }

pub data Shelf {
  tested_modules: List<ShelfItem>,
  untested_modules: List<ShelfItem>,
  sensors: List<Sensor>,
  readouts: List<ShelfItem>,
  powers: List<ShelfItem>,
}

pub fn shelf_of(register: Register) -> Shelf {
  claim is_true_to(result, register)
  claim every it: Sensor {
    if is_usable(register, it) { result.sensors.has(it) }
  }

  claim every it: Text {
    if will_do(register, it, :readout, :c) { has_item(result.readouts, it) }
  }

  claim every it: Text {
    if will_do(register, it, :power, :c) { has_item(result.powers, it) }
  }

  claim every it: Text {
    if is_ready(register, it, :module) { has_item(result.tested_modules, it) }
  }

  claim every it: Text {
    if awaits_test(register, it) { has_item(result.untested_modules, it) }
  }

  claim every serial: Text { times_on(result, serial) <= 1 }

  Shelf {
    tested_modules: passed(register, :module),
    untested_modules: untested_modules(register),
    sensors: usable_sensors(register),
    readouts: passed(register, :readout),
    powers: passed(register, :power),
  }
}

fn passed(register: Register, kind: Kind) -> List<ShelfItem> {
  claim every it: Text { times_among(result, it) == Int(is_ready(register, it, kind)) }

  claim every item in result { is_passed_item(register, item, kind) }

  var found = List<ShelfItem>()
  stocked = in_stock(register, kind)
  for at, part in stocked {
    invariant every it: Text {
      times_among(found, it)
        == Int(earns(register, it, :c) and any i in 0..at { stocked[i].serial == it })
    }

    grade = register.grade(part.serial)
    if grade.is_pass() { found.push(ShelfItem { serial: part.serial, grade }) }
  }

  found
}

// An untested module is listed with the best grade that it could get.
fn untested_modules(register: Register) -> List<ShelfItem> {
  claim every it: Text { times_among(result, it) == Int(awaits_test(register, it)) }

  claim every item in result { is_untested_item(register, item) }

  var found = List<ShelfItem>()
  stocked = in_stock(register, :module)
  for at, part in stocked {
    invariant every it: Text {
      times_among(found, it)
        == Int(awaits_test(register, it) and any i in 0..at { stocked[i].serial == it })
    }

    if part.slots.has(none) or register.grade(part.serial) != :pending { continue }
    found.push(ShelfItem { serial: part.serial, grade: prospect(register, part.serial) })
  }

  found
}

// Takes the part of the lowest grade that will do, and returns its serial.
pub fn take_cheapest(edit from: List<ShelfItem>, needed: Grade) -> Text? {
  claim (result is none) == every item in old from { not item.grade.meets(needed) }
  claim if result is some(serial) {
    any taken in old from {
      taken.serial == serial and taken.grade.meets(needed) and every other in old from {
        if other.grade.meets(needed) { other.grade.meets(taken.grade) }
      }
    }
  }

  claim every it: Text {
    times_among(from, it) + Int(result == it) <= times_among(old from, it)
  }

  claim every item in from { old from.has(item) }

  claim every item in old from { from.has(item) or result == item.serial }

  chosen = try cheapest(from, needed)
  from.retain(item => item.serial != chosen)
  chosen
}

fn cheapest(from: [ShelfItem], needed: Grade) -> Text? {
  claim if result is some(serial) { times_among(from, serial) > 0 }
  claim if result is some(serial) {
    any item in from { item.serial == serial and item.grade.meets(needed) }
  }

  enough = from.filter(item => item.grade.meets(needed))
  enough.min_by(item => item.grade.rank)?.serial
}

// Returns a part for each of a module's empty slots, or none if there's a slot that can't be
// filled.
pub fn Shelf.parts_for(
  self,
  register: Register,
  module: Str,
  needed: Grade,
  best: Grade,
  tolerance: Tolerance,
) -> List<Text>? {
  claim if result is some(parts) {
    every it: Text { parts.count_of(it) <= times_loose(self, it) }
  }

  claim if result is some(parts)
      and is_true_to(self, register)
      and needed.is_pass()
      and register.parts[module].kind == :module {
    completes(register, parts, register.parts[module], needed, tolerance)
  }

  claim if result is some(parts) and is_true_to(self, register) {
    has_no_sensor_above(register, parts, best)
  }

  slots = register.parts[module].slots
  var found = List<Text>()
  missing = slots[..kinds.sensors_per_module].count(it => it is none)
  if missing > 0 {
    found = try @sensors_for(register, module, missing, needed, best, tolerance)
  }

  spec sensors = found

  if slots[kinds.readout_slot] is none { found.push(try cheapest(@readouts, needed)) }
  if slots[kinds.power_slot] is none { found.push(try cheapest(@powers, needed)) }
  prove found[..missing] == sensors
  found
}

fn Shelf.sensors_for(
  self,
  register: Register,
  module: Str,
  count: Size,
  needed: Grade,
  best: Grade,
  tolerance: Tolerance,
) -> List<Text>? {
  claim if result is some(found) {
    found.size == count and every it: Text { found.count_of(it) <= times_in(@sensors, it) }
  }

  claim if result is some(found) and every it in @sensors { is_usable(register, it) } {
    are_sensors_for(register, found, module, needed, tolerance)
      and has_no_sensor_above(register, found, best)
  }

  staying = register.voltages(register.parts_in(module))
  prove every it, part in register.parts {
    if is_fitted_in(register.parts, it, module) and part.volts() is some(volts) {
      staying.has(volts)
    }
  }

  picked = try matching.pick_partners(@sensors_between(needed, best), staying, count, tolerance)
  prove takes_each_once(picked, @sensors)
  found = picked.map(sensor => sensor.serial)
  prove every it: Text { found.count_of(it) == times_in(picked, it) }
  prove every sensor in picked {
    @sensors.has(sensor) and sensor.grade.meets(needed) and best.meets(sensor.grade)
  }

  prove every it in found {
    any sensor in picked { sensor.serial == it }
  }

  spec is_true = every it in @sensors { is_usable(register, it) }
  prove every it in found {
    if is_true { will_do(register, it, :sensor, needed) }
  }

  prove every it, part in register.parts {
    if is_true
        and (found.has(it) or is_fitted_in(register.parts, it, module))
        and part.volts() is some(volts) {
      (picked.map(sensor => sensor.volts) + staying).has(volts)
    }
  }

  found
}

pub fn Shelf.remove(edit self, serials: [Text]) {
  claim every tolerance: Int { has_no_new_set(old @sensors, @sensors, tolerance) }
  claim every it: Text {
    times_loose(self, it) <= if serials.has(it) { 0 } else { times_loose(old self, it) }
  }

  claim gains_nothing(old self, self)

  claim every it in old @sensors { @sensors.has(it) or serials.has(it.serial) }
  claim every it in old @readouts { @readouts.has(it) or serials.has(it.serial) }
  claim every it in old @powers { @powers.has(it) or serials.has(it.serial) }

  @sensors.retain(sensor => not serials.has(sensor.serial))
  @readouts.retain(board => not serials.has(board.serial))
  @powers.retain(board => not serials.has(board.serial))
}

fn Shelf.sensors_between(self, needed: Grade, best: Grade) -> List<Sensor> {
  claim takes_each_once(result, @sensors)

  @sensors.filter(sensor => sensor.grade.meets(needed) and best.meets(sensor.grade))
}

// Takes a readout board and a power board, each of the lowest grade that will do.
pub fn Shelf.take_boards(edit self, needed: Grade) -> (Text?, Text?) {
  claim gains_nothing(old self, self)
  claim every it: Text {
    times_on(self, it) + Int(result.0 == it) + Int(result.1 == it) <= times_on(old self, it)
  }

  claim every register: Register {
    if is_true_to(old self, register) {
      (if result.0 is some(board) { will_do(register, board, :readout, needed) })
        and if result.1 is some(board) { will_do(register, board, :power, needed) }
    }
  }

  claim every register: Register {
    if is_true_to(old self, register) {
      is_cheapest(register, old @readouts, result.0, :readout, needed)
        and is_cheapest(register, old @powers, result.1, :power, needed)
    }
  }

  claim every it in old @readouts { @readouts.has(it) or result.0 == it.serial }
  claim every it in old @powers { @powers.has(it) or result.1 == it.serial }

  (take_cheapest(edit @readouts, needed), take_cheapest(edit @powers, needed))
}

// When a ring has no more sets of its own, it gets a whole one of a better grade. The rings further
// in have been served by then, so that set would only be a spare.
pub fn Shelf.take_set_for(
  edit self,
  ring: Ring,
  best: Grade,
  tolerance: Tolerance,
) -> List<Sensor>? {
  claim has_no_new_set(old @sensors, @sensors, tolerance)
  claim is_taken(result else [], old @sensors, @sensors)
  claim loses_only(result else [], old @sensors, @sensors)
  claim gains_nothing(old self, self)
  claim if result is some(set) and best.meets(ring.needs) {
    is_set_of(set, old @sensors, ring.needs, tolerance)
  }

  claim if result is some(set) {
    set.all(it => best.meets(it.grade)) or is_whole_set(set, old @sensors, tolerance)
  }

  claim if result is none { has_no_set_for(@sensors, ring, tolerance) }

  if @take_set(ring.needs, best, tolerance) is some(set) { return set }
  for grade in [Grade.c, :b, :a] {
    if not best.meets(grade) and @take_set(grade, grade, tolerance) is some(set) { return set }
  }

  none
}

// Takes four matching sensors, whose grades are from `needed` up to `best`.
pub fn Shelf.take_set(
  edit self,
  needed: Grade,
  best: Grade,
  tolerance: Tolerance,
) -> List<Sensor>? {
  claim has_no_new_set(old @sensors, @sensors, tolerance)
  claim is_taken(result else [], old @sensors, @sensors)
  claim loses_only(result else [], old @sensors, @sensors)
  claim gains_nothing(old self, self)
  claim if result is some(set) { is_set_of(set, old @sensors, needed, tolerance) }
  claim if result is none { identical(self, old self) }
  claim if result is none {
    every lowest in @sensors {
      if lowest.grade.meets(needed) and best.meets(lowest.grade) {
        alike_count(@sensors, lowest, tolerance) < 4
      }
    }
  }

  claim if result is some(set) { set.all(it => best.meets(it.grade)) }
  claim if result is some(set) and needed == best { is_whole_set(set, old @sensors, tolerance) }

  allowed = @sensors_between(needed, best)
  prove every lowest in allowed {
    near = matching.in_reach(allowed, lowest.volts, tolerance).size
    alike = alike_count(@sensors, lowest, tolerance)
    if needed == best { alike == near } else { alike <= near }
  } by {
    alike_are_allowed(@sensors, needed, best, lowest, tolerance)
  }

  set = try matching.pick_set(allowed, tolerance)
  prove allowed.has(set[0])
  take_sensors(edit @sensors, set)
}

// Returns the set in order of voltage.
fn take_sensors(edit from: List<Sensor>, set: [Sensor]) -> List<Sensor> {
  claim is_permutation(result, set)
  claim loses_only(result, old from, from)
  claim every it in from { old from.has(it) }
  claim every tolerance: Int { has_no_new_set(old from, from, tolerance) }
  claim if takes_each_once(set, old from) { is_taken(result, old from, from) }

  from.retain(sensor => not set.any(it => it.serial == sensor.serial))

  set.sorted_by(sensor => sensor.volts)
}
