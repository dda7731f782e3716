// What a shelf has to get right, and what taking from it does. Only claims use these.
import ./grades { Grade }
import ./grading { own_grade }
import ./job_rules { is_ready }
import ./kinds { Kind }
import ./leftovers { alike_count }
import ./matching { Sensor, times_in }
import ./plan_rules { awaits_test, could_earn, is_usable, will_do }
import ./register { Register, earns }
import ./shelf { Shelf, ShelfItem }

// Each part on the shelf is in stock, and has the grade that the shelf says.
pub spec fn is_true_to(shelf: Shelf, register: Register) -> Bool {
  (every it in shelf.tested_modules { is_passed_item(register, it, :module) })
    and (every it in shelf.untested_modules { is_untested_item(register, it) })
    and (every it in shelf.sensors { is_usable(register, it) })
    and (every it in shelf.readouts { is_passed_item(register, it, :readout) })
    and every it in shelf.powers { is_passed_item(register, it, :power) }
}

pub spec fn is_passed_item(register: Register, item: ShelfItem, kind: Kind) -> Bool {
  is_ready(register, item.serial, kind)
    and (kind.is_assembly()
      or (register.parts.get(item.serial) is some(part)
        and own_grade(part, register.criteria) == item.grade))
    and every needed: Grade {
      item.grade.meets(needed) == earns(register, item.serial, needed)
    }
}

pub spec fn is_untested_item(register: Register, item: ShelfItem) -> Bool {
  awaits_test(register, item.serial) and every needed: Grade {
    item.grade.meets(needed) == could_earn(register, item.serial, needed)
  }
}

pub spec fn times_on(shelf: Shelf, serial: Text) -> Int {
  times_among(shelf.tested_modules, serial)
    + times_among(shelf.untested_modules, serial)
    + times_loose(shelf, serial)
}

pub spec fn times_loose(shelf: Shelf, serial: Text) -> Int {
  times_in(shelf.sensors, serial)
    + times_among(shelf.readouts, serial)
    + times_among(shelf.powers, serial)
}

pub spec fn times_among(items: [ShelfItem], serial: Text) -> Int {
  items.count(it => it.serial == serial)
}

pub spec fn has_item(items: [ShelfItem], serial: Text) -> Bool {
  items.any(it => it.serial == serial)
}

pub spec fn gains_nothing(before: Shelf, after: Shelf) -> Bool {
  (every it in after.tested_modules { before.tested_modules.has(it) })
    and (every it in after.untested_modules { before.untested_modules.has(it) })
    and (every it in after.sensors { before.sensors.has(it) })
    and (every it in after.readouts { before.readouts.has(it) })
    and every it in after.powers { before.powers.has(it) }
}

pub spec fn is_taken(set: [Sensor], before: [Sensor], after: [Sensor]) -> Bool {
  every it: Text {
    times_in(after, it) + times_in(set, it) <= times_in(before, it)
  }
}

pub spec fn is_set_of(set: [Sensor], pool: [Sensor], needed: Grade, tolerance: Int) -> Bool {
  set.size == 4 and every one in set {
    pool.has(one)
      and one.grade.meets(needed)
      and every other in set { one.volts - other.volts <= tolerance }
  }
}

// The set is all of one grade, and so shows that the pool had four such sensors that match.
pub spec fn is_whole_set(set: [Sensor], pool: [Sensor], tolerance: Int) -> Bool {
  any lowest in pool {
    set.all(it => it.grade == lowest.grade) and alike_count(pool, lowest, tolerance) >= 4
  }
}

pub spec fn has_no_sensor_above(register: Register, serials: [Text], best: Grade) -> Bool {
  every it in serials {
    if register.parts.get(it) is some(part) and part.kind == :sensor {
      best.meets(own_grade(part, register.criteria))
    }
  }
}

pub spec fn loses_only(set: [Sensor], before: [Sensor], after: [Sensor]) -> Bool {
  every sensor in before {
    after.has(sensor) or set.any(it => it.serial == sensor.serial)
  }
}

pub spec fn is_cheapest(
  register: Register,
  boards: [ShelfItem],
  taken: Text?,
  kind: Kind,
  needed: Grade,
) -> Bool {
  every other in boards {
    if will_do(register, other.serial, kind, needed) {
      taken is some(chosen)
        and register.parts.get(chosen) is some(part)
        and will_do(register, other.serial, kind, own_grade(part, register.criteria))
    }
  }
}
