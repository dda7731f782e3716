// What every plan has to get right, in terms of the register alone. Only claims use these.
import ./grades { Grade }
import ./matching { Sensor, times_in }
import ./planning { Kit, Placement, Plan }
import ./register { Parts, earns, is_inside }

pub spec fn promises_nothing_twice(made: Plan) -> Bool {
  every serial: Text { times_promised(made, serial) <= 1 }
}

pub spec fn times_promised(made: Plan, serial: Text) -> Int {
  times_offered(made.placements, serial)
    + times_offered(made.kept, serial)
    + times_offered(made.awaited, serial)
    + made.holds.sum(hold => hold.parts.count_of(serial))
    + made.kits.sum(kit => times_in_kit(kit, serial))
}

pub spec fn times_offered(offers: [Placement], serial: Text) -> Int {
  offers.count(it => it.module == serial)
}

pub spec fn times_in_kit(kit: Kit, serial: Text) -> Int {
  times_in(kit.sensors, serial) + Int(kit.readout == serial) + Int(kit.power == serial)
}

// Whether a part could have this grade, if every test that it's waiting for went well.
pub spec fn could_earn(all: Parts, serial: Text, needed: Grade) -> Bool {
  every it, part in all {
    if it == serial or is_inside(all, it, serial) {
      part.own_grade() == :pending or part.own_grade().meets(needed)
    }
  }
}

// Whether this is a whole module in stock, that has neither passed nor failed.
pub spec fn awaits_test(all: Parts, serial: Text) -> Bool {
  all.get(serial) is some(part)
    and part.kind == :module
    and part.place == :stock
    and not part.slots.has(none)
    and earns(all, serial, :pending)
    and not earns(all, serial, :c)
}

// Whether a sensor has passed and is in stock, and has the grade and voltage that the plan says.
pub spec fn is_usable(all: Parts, sensor: Sensor) -> Bool {
  all.get(sensor.serial) is some(part)
    and part.kind == :sensor
    and part.place == :stock
    and sensor.grade == part.own_grade()
    and sensor.grade.is_pass()
    and part.volts() == sensor.volts
}
