// Short ways for a test to stock a register.
import json
import time
import ./criteria { Measurement }
import ./grades { Grade, Limits, Reading }
import ./kinds { Kind }
import ./logbook { Logbook }
import ./parts { Stamp, Test }
import ./register { Register }
import ./test_results { TestResult, Volts, readings_of }

pub const stamp = Stamp { at: Moment.epoch(), by: "Ada" }

pub const breakdown = Measurement {
  id: 1,
  name: "Breakdown",
  unit: "V",
  limits: Limits { better: :higher, a: 500, b: 450, c: 400 },
}

pub const flatness = Measurement {
  id: 1,
  name: "Flatness",
  unit: "µm",
  limits: Limits { a: 50, b: 100, c: 150 },
}

pub const bow = Measurement { id: 1, name: "Bow", unit: "", limits: Limits { a: 10, b: 20, c: 30 } }

// Gives a kind this measurement, after its standard one.
pub fn give(edit register: Register, kind: Kind, measurement: Measurement) {
  register.revise(kind, [criteria.standard.of(kind)[0], measurement])
}

// Records a test with a reading, or none, for each measurement in order. A sensor is at 300 V.
pub fn measure(edit register: Register, serial: Str, cells: [Reading?]) {
  kind = register.part(serial).kind
  readings = readings_of(register.criteria.of(kind), cells) else panic("a test has a reading")
  measured = TestResult { readings, volts: if kind is :sensor { 300 } else { none } }
  register.record(serial, Test { measured, stamp })
}

// Returns a moment in January 2027, in UTC.
pub fn january(day: Int, hour: Int = 9, minute: Int = 0) -> Moment {
  new_year = time.parse("2027-01-01T00:00:00Z") else panic("that's a moment")
  new_year + 24h * (day - 1) + 1h * hour + 1m * minute
}

// Returns a test's result that earns this grade.
pub fn earning(kind: Kind, grade: Grade, volts: Volts = 100) -> TestResult {
  limits = criteria.standard.of(kind)[0].limits
  reading: Reading = match grade {
    :a => limits.a
    :b => limits.b
    :c => limits.c
    :failed => limits.c * 2
    :pending => panic("no result is pending")
  }

  TestResult { readings: [(0, reading)], volts: if kind is :sensor { volts } else { none } }
}

pub fn retest(edit register: Register, serial: Str, grade: Grade, volts: Volts = 100) {
  measured = earning(register.part(serial).kind, grade, volts)
  register.record(serial, Test { measured, stamp })
}

pub fn stock(edit register: Register, serial: Str, kind: Kind, grade: Grade, volts: Volts = 100) {
  register.add(serial, kind)
  if grade != :pending { retest(edit register, serial, grade, volts) }
}

// Builds and tests a module. If it's M1, its parts are M1-S1 to M1-S4, M1-RB and M1-PB.
pub fn stock_module(edit register: Register, serial: Str, grade: Grade) {
  register.add(serial, :module)
  for slot, name in ["S1", "S2", "S3", "S4", "RB", "PB"] {
    kind = Kind.module.takes(slot) else panic("a module has six slots")
    stock(edit register, "{serial}-{name}", kind, grade)
    register.fit("{serial}-{name}", serial, slot, stamp.at)
  }

  retest(edit register, serial, grade)
}

// Returns a register with one support, SUP, that carries M1 to M6. Everything is grade A.
pub fn full_support() -> Register {
  var register = Register()
  register.add("SUP", :support)
  for slot in 0..6 {
    stock_module(edit register, "M{slot + 1}", :a)
    register.fit("M{slot + 1}", "SUP", slot, stamp.at)
  }

  retest(edit register, "SUP", :a)
  register
}

pub fn with_sensor(serial: Str) -> Register {
  var register = Register()
  register.add(serial, :sensor)
  register
}

// Returns a book with this register and an empty log. Only logbook.stet can build a Logbook, so
// that nothing changes a register without an entry, and a test has to read one as if it had been
// saved.
pub fn book_of(register: Register) -> Logbook {
  json.decode<Logbook>(json.fill(`{"register": ?}`, register))
}
