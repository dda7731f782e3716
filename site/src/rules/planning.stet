// Works out what to mount and what to build next. The rings are served from the inside out, and
// each gets the lowest grade that will do, so the best parts are saved for the innermost positions.
import ./grades { Grade }
import ./kinds { Kind, Ring, ring_of }
import ./leftovers { has_no_new_set, has_no_set_for }
import ./matching { Sensor, Tolerance, times_in }
import ./parts { Part }
import ./plan_progress { has_each_part_once }
import ./plan_rules { could_earn, is_usable, promises_nothing_twice }
import ./register { Register }
import ./shelf { Shelf, shelf_of, take_cheapest }

// `occupant` is the module that's there now.
pub data Position { support: Text, slot: Size, occupant: Text? }

pub data Placement { key module: Text, position: Position }

// The parts for one module. It has no `ring` if it's a spare, and no board if none is good enough.
pub data Kit { ring: Ring?, sensors: List<Sensor>, readout: Text?, power: Text? }

// The parts in stock that will fill all of a mounted module's empty slots.
pub data Hold { key module: Text, parts: List<Text> }

// How a ring's positions stand. Each of them is in one of the four counts.
pub data Outlook { key ring: Ring, filled: Int, in_stock: Int, buildable: Int, short: Int }

pub data Plan {
  placements: List<Placement> = [],
  kept: List<Placement> = [],     // These can't be mounted yet, since their support has failed.
  awaited: List<Placement> = [],  // Nor can these, since the module has yet to be tested.
  holds: List<Hold> = [],
  kits: List<Kit> = [],
  outlooks: List<Outlook> = [],
}

// Returns the module that a part is held for.
pub fn Plan.held_for(self, serial: Str) -> Text? {
  claim if result is some(module) {
    any hold in @holds { hold.module == module and hold.parts.has(serial) }
  } else {
    every hold in @holds { not hold.parts.has(serial) }
  }

  (try @holds.first_where(hold => hold.parts.has(serial))).module
}

pub fn Kit.grade(self, register: Register) -> Grade {
  lowest(@slots().filter_map(held => register.grade(try held)))
}

pub fn Kit.slots(self) -> List<Text?> {
  @sensors.map(sensor => some(sensor.serial)) + [@readout, @power]
}

pub fn Outlook.total(self) -> Int { @filled + @in_stock + @buildable + @short }

pub fn plan(register: Register, tolerance: Tolerance) -> Plan {
  claim promises_nothing_twice(result)
  claim no_spare_is_needed(result)

  var shelf = shelf_of(register)
  var made = Plan {}
  for ring in Ring.all {
    invariant made.kits.all(kit => kit.ring is not none)
    invariant has_each_part_once(made, shelf)
    invariant nothing_is_left_for_short_rings(made, shelf, tolerance)

    // Glue is for good, so a set or a repair borrows sensors only from the next ring in, and only
    // once that ring has all that it needs.
    best_allowed = if made.outlooks.last() is some(inside) and inside.short == 0 {
      inside.ring.needs
    } else {
      ring.needs
    }

    made.serve(edit shelf, register, ring, best_allowed, tolerance)
  }

  for grade in [Grade.a, :b, :c] {
    invariant has_each_part_once(made, shelf)
    invariant nothing_is_left_for_short_rings(made, shelf, tolerance)

    while made.make_spare(edit shelf, grade, tolerance) {
      invariant has_each_part_once(made, shelf)
      invariant nothing_is_left_for_short_rings(made, shelf, tolerance)
      invariant no_spare_is_needed(made)
    }
  }

  made
}

// No set is called a spare while a ring that it's good enough for is short.
spec fn no_spare_is_needed(made: Plan) -> Bool {
  every kit in made.kits {
    every outlook in made.outlooks {
      if kit.ring is none and outlook.short > 0 {
        kit.sensors.any(sensor => not sensor.grade.meets(outlook.ring.needs))
      }
    }
  }
}

spec fn nothing_is_left_for_short_rings(made: Plan, shelf: Shelf, tolerance: Int) -> Bool {
  every it in made.outlooks {
    it.short <= 0 or has_no_set_for(shelf.sensors, it.ring, tolerance)
  }
}

fn Plan.serve(
  edit self,
  edit shelf: Shelf,
  register: Register,
  ring: Ring,
  best_allowed: Grade,
  tolerance: Tolerance,
) {
  proved require has_each_part_once(self, shelf)
  claim has_each_part_once(self, shelf)

  // A failed support never keeps a module from a sound support's position in the same ring.
  claim @kept.size == old @kept.size or every position in positions(register, ring) {
    if needs_a_module(register, position, ring) and not is_on_failed_support(register, position) {
      any placement in @placements { placement.position == position }
    }
  }

  claim has_no_new_set(old shelf.sensors, shelf.sensors, tolerance)
  claim if old @kits.all(kit => kit.ring is not none) { @kits.all(kit => kit.ring is not none) }
  claim every it in @outlooks {
    old @outlooks.has(it) or it.short <= 0 or has_no_set_for(shelf.sensors, it.ring, tolerance)
  }

  all = positions(register, ring)
  var open = @hold_parts(edit shelf, register, all, ring, best_allowed, tolerance)

  // Sound supports come first, and a module that has to be swapped comes before an empty position.
  open.sort_by(position => (is_on_failed_support(register, position), position.occupant is none))
  in_stock = @offer_modules(edit shelf, register, open, ring)
  buildable = @make_kits(edit shelf, open.size - in_stock, ring, best_allowed, tolerance)
  @outlooks.push(Outlook {
    ring,
    filled: all.size - open.size,
    in_stock,
    buildable,
    short: open.size - in_stock - buildable,
  })
}

// Holds parts for the mounted modules that stock can complete, and returns the positions that need
// another module.
fn Plan.hold_parts(
  edit self,
  edit shelf: Shelf,
  register: Register,
  all: [Position],
  ring: Ring,
  best_allowed: Grade,
  tolerance: Tolerance,
) -> List<Position> {
  proved require has_each_part_once(self, shelf)
  claim has_each_part_once(self, shelf)
  claim has_no_new_set(old shelf.sensors, shelf.sensors, tolerance)
  claim every position in all {
    if needs_a_module(register, position, ring) { result.has(position) }
  }

  var open = List<Position>()
  for at, position in all {
    invariant has_each_part_once(self, shelf)
    invariant has_no_new_set(old shelf.sensors, shelf.sensors, tolerance)
    invariant every i in 0..at {
      if needs_a_module(register, all[i], ring) { open.has(all[i]) }
    }

    if position.occupant is some(module)
        and prospect(register, module).meets(ring.needs)
        and shelf.parts_for(register, module, ring.needs, best_allowed, tolerance) is some(parts) {
      if parts.is_empty() { continue }
      shelf.remove(parts)
      @holds.push(Hold { module, parts })
    } else {
      open.push(position)
    }
  }

  open
}

// Finds a module in stock for each position in turn, and returns how many got one.
fn Plan.offer_modules(
  edit self,
  edit shelf: Shelf,
  register: Register,
  open: [Position],
  ring: Ring,
) -> Int {
  proved require has_each_part_once(self, shelf)
  claim has_each_part_once(self, shelf)
  proved require every later in 0..open.size {
    every earlier in 0..later {
      if is_on_failed_support(register, open[earlier]) {
        is_on_failed_support(register, open[later])
      }
    }
  }

  claim @kept.size == old @kept.size or every position in open {
    is_on_failed_support(register, position) or any it in @placements { it.position == position }
  }

  var found = 0
  for at, position in open {
    invariant has_each_part_once(self, shelf)
    invariant @kept.size == old @kept.size
      or any i in 0..at { is_on_failed_support(register, open[i]) }
    invariant if @kept.size != old @kept.size
        or shelf.tested_modules.any(it => it.grade.meets(ring.needs)) {
      every i in 0..at {
        is_on_failed_support(register, open[i]) or any it in @placements { it.position == open[i] }
      }
    }

    if take_cheapest(edit shelf.tested_modules, ring.needs) is some(module) {
      found += 1
      if is_on_failed_support(register, position) {
        @kept.push(Placement { module, position })
      } else {
        @placements.push(Placement { module, position })
      }
    } else if take_cheapest(edit shelf.untested_modules, ring.needs) is some(module) {
      found += 1
      @awaited.push(Placement { module, position })
    }
  }

  found
}

// Makes up to `wanted` kits for a ring, and returns how many it made.
fn Plan.make_kits(
  edit self,
  edit shelf: Shelf,
  wanted: Int,
  ring: Ring,
  best_allowed: Grade,
  tolerance: Tolerance,
) -> Int {
  proved require has_each_part_once(self, shelf)
  claim has_each_part_once(self, shelf)
  claim has_no_new_set(old shelf.sensors, shelf.sensors, tolerance)
  claim result >= wanted or has_no_set_for(shelf.sensors, ring, tolerance)
  claim if old @kits.all(kit => kit.ring is not none) { @kits.all(kit => kit.ring is not none) }

  var count = 0
  for at in 0..wanted {
    invariant has_each_part_once(self, shelf)
    invariant has_no_new_set(old shelf.sensors, shelf.sensors, tolerance)
    invariant count == at or has_no_set_for(shelf.sensors, ring, tolerance)
    invariant if old @kits.all(kit => kit.ring is not none) {
      @kits.all(kit => kit.ring is not none)
    }

    // The boards are set aside even if there are no sensors to go with them yet.
    (readout, power) = shelf.take_boards(ring.needs)
    if count == at and shelf.take_set_for(ring, best_allowed, tolerance) is some(sensors) {
      count += 1
      @kits.push(Kit { ring, sensors, readout, power })
    }
  }

  count
}

spec fn needs_a_module(register: Register, position: Position, ring: Ring) -> Bool {
  if position.occupant is some(module) {
    not prospect(register, module).meets(ring.needs)
  } else {
    true
  }
}

fn Plan.make_spare(edit self, edit shelf: Shelf, grade: Grade, tolerance: Tolerance) -> Bool {
  claim if has_each_part_once(old self, old shelf) { has_each_part_once(self, shelf) }
  claim if nothing_is_left_for_short_rings(old self, old shelf, tolerance)
      and no_spare_is_needed(old self) {
    nothing_is_left_for_short_rings(self, shelf, tolerance) and no_spare_is_needed(self)
  }

  sensors = shelf.take_set(grade, grade, tolerance) else return false
  (readout, power) = shelf.take_boards(grade)
  @kits.push(Kit { ring: none, sensors, readout, power })
  true
}

// Only the support's own test counts, since a failed module fails its support too.
fn is_on_failed_support(register: Register, position: Position) -> Bool {
  register.parts.get(position.support)?.own_grade() == :failed
}

// Returns a ring's positions, in order of support and slot.
fn positions(register: Register, ring: Ring) -> List<Position> {
  var found = List<Position>()
  for support in supports(register) {
    for slot, occupant in support.slots {
      if ring_of(slot) == ring {
        found.push(Position { support: support.serial, slot, occupant })
      }
    }
  }

  found
}

// Counts the positions whose module is tested and good enough. An Outlook's `filled` also has those
// whose module is only waiting for a retest, or for parts that are held for it.
pub fn finished_count(register: Register) -> Int {
  Ring.all.sum(
    ring => positions(register, ring)
      .count(it => it.occupant is some(module) and register.grade(module).meets(ring.needs))
  )
}

pub fn supports(register: Register) -> List<Part> {
  register.select(part => part.kind is :support and not part.is_gone())
}

// Returns the best grade that a part could have, if every test that it's waiting for went well.
pub fn prospect(register: Register, serial: Str) -> Grade {
  claim every needed: Grade {
    result.meets(needed) == could_earn(register.parts, serial, needed)
  }

  grades = ([Text(serial)] + register.contents(serial)).map(it => register.parts[it].own_grade())
  lowest(grades.filter(grade => grade != :pending))
}

fn lowest(grades: [Grade]) -> Grade { grades.min_by(grade => grade.rank) else :a }

pub fn in_stock(register: Register, kind: Kind) -> List<Part> {
  claim every part in result {
    register.parts.get(part.serial) == part and part.kind == kind and part.place == :stock
  }

  claim every _, part in register.parts {
    if part.kind == kind and part.place == :stock { result.has(part) }
  }

  claim result.all_distinct(part => part.serial)

  register.select(part => part.kind == kind and part.place == :stock)
}

pub fn usable_sensors(register: Register) -> List<Sensor> {
  claim every sensor: Sensor { result.has(sensor) == is_usable(register.parts, sensor) }
  claim every it: Text {
    times_in(result, it) <= Int(register.parts.get(it)?.kind == :sensor)
  }

  var found = List<Sensor>()
  stocked = in_stock(register, :sensor)
  for at, part in stocked {
    invariant every sensor: Sensor {
      found.has(sensor)
        == (is_usable(register.parts, sensor)
          and any i in 0..at { stocked[i].serial == sensor.serial })
    }

    invariant every it: Text {
      times_in(found, it) <= Int(any i in 0..at { stocked[i].serial == it })
    }

    grade = part.own_grade()
    if grade.is_pass() and part.volts() is some(volts) {
      found.push(Sensor { serial: part.serial, grade, volts })
    }
  }

  found
}
