// What every plan has to get right, in terms of the register alone. Only claims use these.
import ./grades { Grade }
import ./grading { best_case, is_support_over_limit, own_grade }
import ./job_rules { is_ready }
import ./kinds { Kind, Ring, ring_of }
import ./leftovers { has_no_set_for }
import ./matching { Sensor, times_in }
import ./parts { Part }
import ./planning { Hold, Kit, Outlook, Placement, Plan, Position }
import ./register { Parts, Register, earns, is_fitted_in, is_inside }

// A plan is made in turns, from the inside out. Turn 0 serves the inner ring, 1 the middle and 2
// the outer, and turn 3 makes the spares. These three say in which turn something is promised.
pub spec fn turn_of_offer(offer: Placement) -> Int { Int(ring_at(offer.position)) }

pub spec fn turn_of_kit(kit: Kit) -> Int {
  if kit.ring is some(ring) { Int(ring) } else { Ring.all.size }
}

pub spec fn turn_of_hold(all: Parts, hold: Hold) -> Int {
  if all.get(hold.module)?.place is some(:fitted(_, slot)) {
    Int(ring_of(slot))
  } else {
    Ring.all.size
  }
}

// Whether the module is offered in this turn or an earlier one.
pub spec fn goes_within(offers: [Placement], module: Text, turn: Int) -> Bool {
  offers.any(it => it.module == module and turn_of_offer(it) <= turn)
}

// Whether the sensor or board is promised in this turn or an earlier one.
pub spec fn is_used_within(made: Plan, all: Parts, serial: Text, turn: Int) -> Bool {
  made.kits.any(kit => turn_of_kit(kit) <= turn and is_in_kit(kit, serial))
    or made.set_aside.any(kit => turn_of_kit(kit) <= turn and is_in_kit(kit, serial))
    or made.holds.any(hold => turn_of_hold(all, hold) <= turn and hold.parts.has(serial))
}

// Whether nothing is promised in this turn or a later one.
pub spec fn stops_before(made: Plan, all: Parts, turn: Int) -> Bool {
  made.placements.all(it => turn_of_offer(it) < turn)
    and made.kept.all(it => turn_of_offer(it) < turn)
    and made.awaited.all(it => turn_of_offer(it) < turn)
    and made.holds.all(it => turn_of_hold(all, it) < turn)
    and made.kits.all(it => turn_of_kit(it) < turn)
    and made.set_aside.all(it => turn_of_kit(it) < turn)
}

pub spec fn promises_nothing_twice(made: Plan) -> Bool {
  every serial: Text { times_promised(made, serial) <= 1 }
}

pub spec fn parts_are_sound(made: Plan, register: Register, tolerance: Int) -> Bool {
  (every kit in made.kits { is_sound_kit(register, kit, tolerance) })
    and (every kit in made.set_aside {
      kit.ring is not none and kit.sensors.is_empty() and has_sound_boards(register, kit)
    })
    and every hold in made.holds { is_sound_hold(register, hold, tolerance) }
}

pub spec fn times_promised(made: Plan, serial: Text) -> Int {
  times_offered(made.placements, serial)
    + times_offered(made.kept, serial)
    + times_offered(made.awaited, serial)
    + made.holds.sum(hold => hold.parts.count_of(serial))
    + made.kits.sum(kit => times_in_kit(kit, serial))
    + made.set_aside.sum(kit => times_in_kit(kit, serial))
}

pub spec fn times_offered(offers: [Placement], serial: Text) -> Int {
  offers.count(it => it.module == serial)
}

pub spec fn times_in_kit(kit: Kit, serial: Text) -> Int {
  times_in(kit.sensors, serial) + Int(kit.readout == serial) + Int(kit.power == serial)
}

// A module is offered only for a real position whose ring it's good enough for. It's ready to
// mount only if it has passed its tests and the support hasn't failed.
pub spec fn offers_are_sound(made: Plan, register: Register) -> Bool {
  (every it in made.placements {
    is_tested_offer(register, it) and not has_failed_support(register, it.position)
  })
    and (every it in made.kept {
      is_tested_offer(register, it) and has_failed_support(register, it.position)
    })
    and every it in made.awaited {
      is_position(register.parts, it.position)
        and awaits_test(register, it.module)
        and could_earn(register, it.module, ring_at(it.position).needs)
    }
}

pub spec fn is_tested_offer(register: Register, offer: Placement) -> Bool {
  is_position(register.parts, offer.position)
    and is_ready(register, offer.module, :module)
    and earns(register, offer.module, ring_at(offer.position).needs)
}

// A set is four usable sensors within the voltage limit. They and its boards are good enough for
// its ring.
pub spec fn is_sound_kit(register: Register, kit: Kit, tolerance: Int) -> Bool {
  opaque

  needed = kit.ring?.needs else Grade.c
  kit.sensors.size == 4
    and (every one in kit.sensors {
      is_usable(register, one)
        and one.grade.meets(needed)
        and every other in kit.sensors { one.volts - other.volts <= tolerance }
    })
    and has_sound_boards(register, kit)
}

pub spec fn has_sound_boards(register: Register, kit: Kit) -> Bool {
  needed = kit.ring?.needs else Grade.c
  (if kit.readout is some(board) { will_do(register, board, :readout, needed) })
    and if kit.power is some(board) { will_do(register, board, :power, needed) }
}

// Parts are held only for a mounted module that they'd complete, and make good enough for its ring.
pub spec fn is_sound_hold(register: Register, hold: Hold, tolerance: Int) -> Bool {
  opaque

  register.parts.get(hold.module) is some(module)
    and module.kind == :module
    and module.place is :fitted(_, slot)
    and module.slots.has(none)
    and could_earn(register, hold.module, ring_of(slot).needs)
    and completes(register, hold.parts, module, ring_of(slot).needs, tolerance)
}

// There's one part for each empty slot, in the order of the slots.
pub spec fn completes(
  register: Register,
  parts: [Text],
  module: Part,
  needed: Grade,
  tolerance: Int,
) -> Bool {
  if module.slots.size != 6 { return false }
  missing = module.slots[..4].count(it => it is none)
  (lacks_readout, lacks_power) = (module.slots[4] is none, module.slots[5] is none)
  parts.size == missing + Int(lacks_readout) + Int(lacks_power)
    and (missing == 0
      or are_sensors_for(register, parts[..missing], module.serial, needed, tolerance))
    and (not lacks_readout or will_do(register, parts[missing], :readout, needed))
    and (not lacks_power or will_do(register, parts[parts.size - 1], :power, needed))
}

// With these added, all of the module's sensors are within the voltage limit.
pub spec fn are_sensors_for(
  register: Register,
  added: [Text],
  module: Text,
  needed: Grade,
  tolerance: Int,
) -> Bool {
  opaque

  (every it in added { will_do(register, it, :sensor, needed) })
    and every one, first in register.parts {
      every other, second in register.parts {
        if (added.has(one) or is_fitted_in(register.parts, one, module))
            and (added.has(other) or is_fitted_in(register.parts, other, module))
            and first.volts() is some(high)
            and second.volts() is some(low) {
          high - low <= tolerance
        }
      }
    }
}

pub spec fn will_do(register: Register, serial: Text, kind: Kind, needed: Grade) -> Bool {
  register.parts.get(serial) is some(part)
    and part.kind == kind
    and part.place == :stock
    and own_grade(part, register.criteria).meets(needed)
}

pub spec fn is_position(all: Parts, position: Position) -> Bool {
  all.get(position.support) is some(support)
    and support.kind == :support
    and not support.is_gone()
    and support.slots.get(position.slot) == some(position.occupant)
}

pub spec fn ring_at(position: Position) -> Ring { ring_of(position.slot) }

pub spec fn has_failed_support(register: Register, position: Position) -> Bool {
  register.parts.get(position.support) is some(support)
    and is_support_over_limit(support, register.criteria)
}

// There's one outlook for each ring, from the inside out, and its counts are those of its
// positions.
pub spec fn counts_are_true(made: Plan, register: Register) -> Bool {
  made.outlooks.size == Ring.all.size and every at, outlook in made.outlooks {
    Int(outlook.ring) == at and is_true_count(outlook, made, register)
  }
}

// What's short is the positions that need a module, less the modules and sets that the plan has for
// them.
pub spec fn is_true_count(outlook: Outlook, made: Plan, register: Register) -> Bool {
  ring = outlook.ring
  open_count = outlook.built + outlook.matched + outlook.short
  has_positions(register.parts, ring, outlook.mounted + open_count)
    and has_open_positions(register, made.holds, ring, open_count)
    and outlook.built == offers_in(made, ring)
    and outlook.matched == made.kits.count(kit => kit.ring == ring)
    and outlook.short == made.set_aside.count(kit => kit.ring == ring)
}

pub spec fn has_positions(all: Parts, ring: Ring, count: Int) -> Bool {
  any listed: List<Position> {
    listed.size == count and are_the_positions(listed, all, ring)
  }
}

pub spec fn are_the_positions(listed: [Position], all: Parts, ring: Ring) -> Bool {
  every it: Position {
    listed.count_of(it) == Int(is_position(all, it) and ring_at(it) == ring)
  }
}

pub spec fn has_open_positions(register: Register, holds: [Hold], ring: Ring, count: Int) -> Bool {
  any listed: List<Position> {
    listed.size == count and are_the_open_positions(listed, register, holds, ring)
  }
}

pub spec fn are_the_open_positions(
  listed: [Position],
  register: Register,
  holds: [Hold],
  ring: Ring,
) -> Bool {
  every it: Position {
    listed.count_of(it) == Int(is_open(register, holds, it) and ring_at(it) == ring)
  }
}

// A position needs a module if it's empty, or if its own has failed, is too low, or lacks parts
// that aren't held for it.
pub spec fn is_open(register: Register, holds: [Hold], position: Position) -> Bool {
  is_position(register.parts, position)
    and if position.occupant is some(module) {
      not could_earn(register, module, ring_at(position).needs)
        or (register.parts.get(module) is some(part)
          and part.slots.has(none)
          and not is_held_for(holds, module))
    } else {
      true
    }
}

pub spec fn is_held_for(holds: [Hold], module: Text) -> Bool {
  holds.any(hold => hold.module == module)
}

pub spec fn offers_in(made: Plan, ring: Ring) -> Int {
  made.placements.count(it => ring_at(it.position) == ring)
    + made.kept.count(it => ring_at(it.position) == ring)
    + made.awaited.count(it => ring_at(it.position) == ring)
}

// No position is offered two modules, or one that it doesn't need, and no module has two holds.
pub spec fn serves_nothing_twice(made: Plan, register: Register) -> Bool {
  made.holds.all_distinct(hold => hold.module) and every position: Position {
    offers_at(made, position) <= Int(is_open(register, made.holds, position))
  }
}

pub spec fn offers_at(made: Plan, position: Position) -> Int {
  made.placements.count(it => it.position == position)
    + made.kept.count(it => it.position == position)
    + made.awaited.count(it => it.position == position)
}

// A position goes without a module only if each one that would do has gone to another that comes
// first.
pub spec fn withholds_no_module(made: Plan, register: Register) -> Bool {
  every position: Position {
    if is_open(register, made.holds, position) { had_its_turn(made, register, position) }
  }
}

pub spec fn had_its_turn(made: Plan, register: Register, position: Position) -> Bool {
  if made.placements.any(it => it.position == position)
      or made.kept.any(it => it.position == position) {
    return true
  }

  ring = ring_at(position)
  (every module: Text {
    if is_ready(register, module, :module) and earns(register, module, ring.needs) {
      // A failed support comes before a sound one only if its position is further in.
      goes_within(made.placements, module, Int(ring))
        or goes_within(
          made.kept,
          module,
          if has_failed_support(register, position) { Int(ring) } else { Int(ring) - 1 },
        )
    }
  })
    and (made.awaited.any(it => it.position == position) or every module: Text {
      if awaits_test(register, module) and could_earn(register, module, ring.needs) {
        goes_within(made.awaited, module, Int(ring))
      }
    })
}

// A tested module is offered only once those of a lower grade that would do have all been used.
pub spec fn offers_lowest_grades(made: Plan, register: Register) -> Bool {
  (every it in made.placements { is_lowest_left(made, register, it) })
    and every it in made.kept { is_lowest_left(made, register, it) }
}

pub spec fn is_lowest_left(made: Plan, register: Register, offer: Placement) -> Bool {
  every other: Text {
    if is_ready(register, other, :module)
        and earns(register, other, ring_at(offer.position).needs) {
      goes_within(made.placements, other, turn_of_offer(offer))
        or goes_within(made.kept, other, turn_of_offer(offer))
        or every grade: Grade {
          if earns(register, offer.module, grade) { earns(register, other, grade) }
        }
    }
  }
}

// While a ring is short, no sensor that's good enough for it goes further out, or into a spare.
pub spec fn saves_best_sensors(made: Plan, register: Register) -> Bool {
  every outlook in made.outlooks {
    if outlook.short > 0 {
      (every kit in made.kits {
        turn_of_kit(kit) <= Int(outlook.ring)
          or every it in kit.sensors { not it.grade.meets(outlook.ring.needs) }
      })
        and every hold in made.holds {
          turn_of_hold(register.parts, hold) <= Int(outlook.ring)
            or every it in hold.parts { not will_do(register, it, :sensor, outlook.ring.needs) }
        }
    }
  }
}

// The outer ring gets grade A sensors only as a whole set, and never to top one up or to mend a
// module.
pub spec fn borrows_only_the_next_grade(made: Plan, register: Register) -> Bool {
  (every kit in made.kits {
    if kit.ring == :outer and kit.sensors.any(it => it.grade == :a) {
      kit.sensors.all(it => it.grade == :a)
    }
  })
    and every hold in made.holds {
      turn_of_hold(register.parts, hold) != Int(Ring.outer)
        or every it in hold.parts { not will_do(register, it, :sensor, :a) }
    }
}

// Each position that's to be built or is short gets the lowest grade of boards that will do, of
// those that the rings further in have left.
pub spec fn saves_best_boards(made: Plan, register: Register) -> Bool {
  (every kit in made.kits { has_its_boards(made, register, kit) })
    and every kit in made.set_aside { has_its_boards(made, register, kit) }
}

pub spec fn has_its_boards(made: Plan, register: Register, kit: Kit) -> Bool {
  some(ring) = kit.ring else return true
  is_lowest_board(made, register, kit.readout, :readout, ring)
    and is_lowest_board(made, register, kit.power, :power, ring)
}

pub spec fn is_lowest_board(
  made: Plan,
  register: Register,
  board: Text?,
  kind: Kind,
  ring: Ring,
) -> Bool {
  every other: Text {
    if will_do(register, other, kind, ring.needs)
        and not is_used_within(made, register.parts, other, Int(ring)) {
      board is some(chosen)
        and register.parts.get(chosen) is some(part)
        and will_do(register, other, kind, own_grade(part, register.criteria))
    }
  }
}

// Among the usable sensors that aren't promised, no four of one grade would make a set.
pub spec fn overlooks_no_set(made: Plan, register: Register, tolerance: Int) -> Bool {
  any left: List<Sensor> {
    has_no_set_for(left, :outer, tolerance) and every it: Sensor {
      if is_usable(register, it) {
        left.has(it) or is_used_within(made, register.parts, it.serial, Ring.all.size)
      }
    }
  }
}

pub spec fn is_in_kit(kit: Kit, serial: Text) -> Bool {
  kit.readout == serial or kit.power == serial or kit.sensors.any(it => it.serial == serial)
}

// No set is called a spare while a ring that it's good enough for is short.
pub spec fn no_spare_is_needed(made: Plan) -> Bool {
  every kit in made.kits {
    every outlook in made.outlooks {
      if kit.ring is none and outlook.short > 0 {
        kit.sensors.any(sensor => not sensor.grade.meets(outlook.ring.needs))
      }
    }
  }
}

// Whether a part could have this grade, if every test that it's waiting for went well.
pub spec fn could_earn(register: Register, serial: Text, needed: Grade) -> Bool {
  every it, part in register.parts {
    if it == serial or is_inside(register.parts, it, serial) {
      best_case(part, register.criteria).meets(needed)
    }
  }
}

// Whether this is a whole module in stock, that has neither passed nor failed.
pub spec fn awaits_test(register: Register, serial: Text) -> Bool {
  register.parts.get(serial) is some(part)
    and part.kind == :module
    and part.place == :stock
    and not part.slots.has(none)
    and earns(register, serial, :pending)
    and not earns(register, serial, :c)
}

// Whether a sensor has passed and is in stock, and has the grade and voltage that the plan says.
pub spec fn is_usable(register: Register, sensor: Sensor) -> Bool {
  register.parts.get(sensor.serial) is some(part)
    and part.kind == :sensor
    and part.place == :stock
    and sensor.grade == own_grade(part, register.criteria)
    and sensor.grade.is_pass()
    and part.volts() == sensor.volts
}
