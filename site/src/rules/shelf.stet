// The usable stock, from which the plan takes parts as it finds a use for them.
import ./grades { Grade }
import ./kinds { Ring }
import ./leftovers { alike_are_allowed, alike_count, has_no_new_set, has_no_set_for }
import ./matching { Sensor, Tolerance }
import ./parts { Part }
import ./planning { in_stock, prospect, usable_sensors }
import ./register { Register }

// A part in stock that the plan hasn't yet found a use for.
pub data Spare { serial: Text, grade: Grade }

pub data Shelf {
  tested_modules: List<Spare>,
  untested_modules: List<Spare>,
  sensors: List<Sensor>,
  readouts: List<Spare>,
  powers: List<Spare>,
}

pub fn shelf_of(register: Register) -> Shelf {
  modules = in_stock(register, :module).filter(module => not module.slots.has(none))
  Shelf {
    tested_modules: spares(register, modules.filter(it => register.grade(it.serial).is_pass())),
    untested_modules: spares(register, modules.filter(it => register.grade(it.serial) == :pending)),
    sensors: usable_sensors(register),
    readouts: spares(register, in_stock(register, :readout).filter(it => it.own_grade().is_pass())),
    powers: spares(register, in_stock(register, :power).filter(it => it.own_grade().is_pass())),
  }
}

fn spares(register: Register, found: [Part]) -> List<Spare> {
  found.map(part => Spare { serial: part.serial, grade: prospect(register, part.serial) })
}

pub fn take_cheapest(edit from: List<Spare>, needed: Grade) -> Text? {
  claim (result is none) == every spare in old from { not spare.grade.meets(needed) }
  claim if result is some(serial) {
    any taken in old from {
      taken.serial == serial and taken.grade.meets(needed) and every other in old from {
        if other.grade.meets(needed) { other.grade.meets(taken.grade) }
      }
    }
  }

  chosen = try cheapest(from, needed)
  from.retain(spare => spare.serial != chosen)
  chosen
}

fn cheapest(from: [Spare], needed: Grade) -> Text? {
  enough = from.filter(spare => spare.grade.meets(needed))
  enough.min_by(spare => spare.grade.rank)?.serial
}

// Returns a part for each of a module's empty slots, or none if there's a slot that can't be
// filled.
pub fn Shelf.parts_for(
  self,
  register: Register,
  module: Str,
  needed: Grade,
  best: Grade,
  tolerance: Tolerance,
) -> List<Text>? {
  slots = register.parts[module].slots
  var found = List<Text>()
  missing = slots[..kinds.sensors_per_module].count(held => held is none)
  if missing > 0 {
    staying = register.voltages(register.held_by(module))
    picked = try matching.pick_partners(@sensors_between(needed, best), staying, missing, tolerance)
    found = picked.map(sensor => sensor.serial)
  }

  if slots[kinds.readout_slot] is none { found.push(try cheapest(@readouts, needed)) }
  if slots[kinds.power_slot] is none { found.push(try cheapest(@powers, needed)) }
  found
}

pub fn Shelf.remove(edit self, serials: [Text]) {
  claim every tolerance: Int { has_no_new_set(old @sensors, @sensors, tolerance) }

  @sensors.retain(sensor => not serials.has(sensor.serial))
  @readouts.retain(board => not serials.has(board.serial))
  @powers.retain(board => not serials.has(board.serial))
}

fn Shelf.sensors_between(self, needed: Grade, best: Grade) -> List<Sensor> {
  @sensors.filter(sensor => sensor.grade.meets(needed) and best.meets(sensor.grade))
}

pub fn Shelf.take_boards(edit self, needed: Grade) -> (Text?, Text?) {
  (take_cheapest(edit @readouts, needed), take_cheapest(edit @powers, needed))
}

// When a ring has no more sets of its own, it gets a whole one of a better grade. The rings further
// in have been served by then, so that set would only be a spare.
pub fn Shelf.take_set_for(
  edit self,
  ring: Ring,
  best: Grade,
  tolerance: Tolerance,
) -> List<Sensor>? {
  claim has_no_new_set(old @sensors, @sensors, tolerance)
  claim if result is none { has_no_set_for(@sensors, ring, tolerance) }

  if @take_set(ring.needs, best, tolerance) is some(set) { return set }
  for grade in [Grade.c, :b, :a] {
    if not best.meets(grade) and @take_set(grade, grade, tolerance) is some(set) { return set }
  }

  none
}

pub fn Shelf.take_set(
  edit self,
  needed: Grade,
  best: Grade,
  tolerance: Tolerance,
) -> List<Sensor>? {
  claim has_no_new_set(old @sensors, @sensors, tolerance)
  claim if result is none { identical(self, old self) }
  claim if result is none {
    every lowest in @sensors {
      if lowest.grade.meets(needed) and best.meets(lowest.grade) {
        alike_count(@sensors, lowest, tolerance) < 4
      }
    }
  }

  claim if result is some(set) and needed == best {
    set.any(it => it.grade == needed) and any lowest in old @sensors {
      lowest.grade == needed and alike_count(old @sensors, lowest, tolerance) >= 4
    }
  }

  allowed = @sensors_between(needed, best)
  prove every lowest in allowed {
    near = matching.in_reach(allowed, lowest.volts, tolerance).size
    alike = alike_count(@sensors, lowest, tolerance)
    if needed == best { alike == near } else { alike <= near }
  } by {
    alike_are_allowed(@sensors, needed, best, lowest, tolerance)
  }

  set = try matching.pick_set(allowed, tolerance)
  prove allowed.has(set[0])
  @sensors.retain(sensor => not set.has(sensor))
  prove every lowest in @sensors {
    alike_count(@sensors, lowest, tolerance) <= alike_count(old @sensors, lowest, tolerance)
  }

  set.sorted_by(sensor => sensor.volts)
}
