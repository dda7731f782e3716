// Works out what to mount and what to build next. The rings are served from the inside out, and
// each gets the lowest grade that will do, so the best parts are saved for the innermost positions.
import ./grades { Grade }
import ./grading { best_case, own_grade }
import ./kinds { Kind, Ring, ring_of }
import ./matching { Sensor, Tolerance, times_in }
import ./parts { Part }
import ./plan_rules {
  are_the_positions, borrows_only_the_next_grade, could_earn, counts_are_true, is_position,
  is_usable, no_spare_is_needed, offers_are_sound, offers_lowest_grades, overlooks_no_set,
  parts_are_sound, promises_nothing_twice, ring_at, saves_best_boards, saves_best_sensors,
  serves_nothing_twice, withholds_no_module,
}
import ./planner { Planner }
import ./register { Register }

// `occupant` is the module that's there now.
pub data Position { support: Text, slot: Size, occupant: Text? }

pub data Placement { key module: Text, position: Position }

// A set of sensors, with the boards to make a module of it. It has no board if none is good enough,
// and no `ring` if it's a spare, which is a set that no ring needs.
pub data Kit { ring: Ring?, sensors: List<Sensor>, readout: Text?, power: Text? }

// The parts in stock that will fill all of a mounted module's empty slots.
pub data Hold { key module: Text, parts: List<Text> }

// How a ring's positions stand. Each of them is in one of the four counts.
pub data Outlook { key ring: Ring, mounted: Int, built: Int, matched: Int, short: Int }

pub data Plan {
  placements: List<Placement> = [],
  kept: List<Placement> = [],     // These can't be mounted yet, since their support has failed.
  awaited: List<Placement> = [],  // Nor can these, since the module has yet to be tested.
  holds: List<Hold> = [],
  kits: List<Kit> = [],
  set_aside: List<Kit> = [],  // These are the boards for the positions that are short of sensors.
  outlooks: List<Outlook> = [],
}

// Returns the module that a part is held for.
pub fn Plan.held_for(self, serial: Str) -> Text? {
  claim if result is some(module) {
    any hold in @holds { hold.module == module and hold.parts.has(serial) }
  } else {
    every hold in @holds { not hold.parts.has(serial) }
  }

  (try @holds.first_where(hold => hold.parts.has(serial))).module
}

pub fn Kit.grade(self, register: Register) -> Grade {
  lowest(@slots().filter_map(occupant => register.grade(try occupant)))
}

pub fn Kit.slots(self) -> List<Text?> {
  @sensors.map(sensor => some(sensor.serial)) + [@readout, @power]
}

pub fn Outlook.total(self) -> Int { @mounted + @built + @matched + @short }

pub fn plan(register: Register, tolerance: Tolerance) -> Plan {
  claim promises_nothing_twice(result)
  claim offers_are_sound(result, register)
  claim parts_are_sound(result, register, tolerance)
  claim serves_nothing_twice(result, register)
  claim counts_are_true(result, register)
  claim withholds_no_module(result, register)
  claim offers_lowest_grades(result, register)
  claim saves_best_sensors(result, register)
  claim borrows_only_the_next_grade(result, register)
  claim saves_best_boards(result, register)
  claim overlooks_no_set(result, register, tolerance)
  claim no_spare_is_needed(result)

  var planner = Planner(register, tolerance)
  for at, ring in Ring.all {
    // The rings are served from the inside out.
    invariant planner.has_served_only(at)

    planner.serve(ring)
  }

  planner.make_spares()
  planner.made
}

// Returns a ring's positions, in order of support and slot.
pub fn positions(register: Register, ring: Ring) -> List<Position> {
  claim are_the_positions(result, register.parts, ring)

  var found = List<Position>()
  standing = supports(register)
  for at, support in standing {
    for slot, occupant in support.slots {
      invariant every it: Position {
        found.count_of(it) == Int(
          is_position(register.parts, it)
            and ring_at(it) == ring
            and ((it.support == support.serial and it.slot < slot)
              or any i in 0..at { standing[i].serial == it.support })
        )
      }

      if ring_of(slot) == ring {
        found.push(Position { support: support.serial, slot, occupant })
      }
    }
  }

  found
}

// Counts the positions whose module is tested and good enough. An Outlook's `mounted` also has
// those whose module is only waiting for a retest, or for parts that are held for it.
pub fn finished_count(register: Register) -> Int {
  Ring.all.sum(
    ring => positions(register, ring)
      .count(it => it.occupant is some(module) and register.grade(module).meets(ring.needs))
  )
}

pub fn supports(register: Register) -> List<Part> {
  register.select(part => part.kind is :support and not part.is_gone())
}

// Returns the best grade that a part could have, if every test that it's waiting for went well.
pub fn prospect(register: Register, serial: Str) -> Grade {
  claim every needed: Grade { result.meets(needed) == could_earn(register, serial, needed) }

  serials = [Text(serial)] + register.contents(serial)
  lowest(serials.map(it => best_case(register.parts[it], register.criteria)))
}

fn lowest(grades: [Grade]) -> Grade { grades.min_by(grade => grade.rank) else :a }

pub fn in_stock(register: Register, kind: Kind) -> List<Part> {
  claim every part in result {
    register.parts.get(part.serial) == part and part.kind == kind and part.place == :stock
  }

  claim every _, part in register.parts {
    if part.kind == kind and part.place == :stock { result.has(part) }
  }

  claim result.all_distinct(part => part.serial)

  register.select(part => part.kind == kind and part.place == :stock)
}

pub fn usable_sensors(register: Register) -> List<Sensor> {
  claim every sensor: Sensor { result.has(sensor) == is_usable(register, sensor) }
  claim every it: Text {
    times_in(result, it) <= Int(register.parts.get(it)?.kind == :sensor)
  }

  var found = List<Sensor>()
  stocked = in_stock(register, :sensor)
  for at, part in stocked {
    invariant every sensor: Sensor {
      found.has(sensor)
        == (is_usable(register, sensor) and any i in 0..at { stocked[i].serial == sensor.serial })
    }

    invariant every it: Text {
      times_in(found, it) <= Int(any i in 0..at { stocked[i].serial == it })
    }

    grade = own_grade(part, register.criteria)
    if grade.is_pass() and part.volts() is some(volts) {
      found.push(Sensor { serial: part.serial, grade, volts })
    }
  }

  found
}
