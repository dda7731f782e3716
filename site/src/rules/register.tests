import ./grades { Limits }
import ./drawn { drawn_workshop }
import ./fixtures {
  breakdown, earning, flatness, full_support, give, measure, retest, stamp, stock,
}
import ./test_results { TestResult }

test "one sensor's retest sets the grade of its module and its support" {
  var register = full_support()
  for grade in [Grade.b, :failed, :c, :a] {
    retest(edit register, "M2-S3", grade)
    expect register.grade("M2") == grade and register.grade("SUP") == grade
    expect register.grade("M1") == :a
  }
}

test "replacing a sensor loses it, and voids the tests of just the assemblies around it" {
  var register = full_support()
  stock(edit register, "NEW", :sensor, :b)
  register.remove("M1-S2", stamp.at)
  register.fit("NEW", "M1", 1, stamp.at)
  expect register.part("M1-S2").place == :lost("M1")
  expect ["M1", "SUP", "M2", "NEW"].map(it => register.grade(it)) == [:pending, :pending, :a, :b]

  retest(edit register, "M1", :a)
  expect register.grade("M1") == :b and register.grade("SUP") == :pending
}

test "putting the same part back doesn't revive a test" {
  var register = full_support()
  register.remove("M1-PB", stamp.at)
  expect register.part("M1-PB").place == :stock
  register.fit("M1-PB", "M1", 5, stamp.at)
  expect register.grade("M1") == :pending
}

test "a void test doesn't hide a failed part" {
  var register = full_support()
  retest(edit register, "M1-S1", :failed)
  register.remove("M1-PB", stamp.at)
  expect register.grade("SUP") == :failed
}

test "a fit is refused for the right reason" {
  var register = full_support()
  register.remove("M1-S1", stamp.at)
  stock(edit register, "GOOD", :sensor, :c)
  stock(edit register, "BAD", :sensor, :failed)
  stock(edit register, "RAW", :sensor, :pending)
  expect register.fit("M1-S1", "M1", 0, stamp.at) fails Refusal.not_in_stock("M1-S1")
  expect register.fit("M2-S1", "M1", 0, stamp.at) fails Refusal.not_in_stock("M2-S1")
  expect register.fit("BAD", "M1", 0, stamp.at) fails Refusal.not_passed("BAD")
  expect register.fit("RAW", "M1", 0, stamp.at) fails Refusal.not_passed("RAW")
  expect register.fit("GOOD", "M1", 1, stamp.at) fails Refusal.slot_taken("M1-S2")
  expect register.fit("GOOD", "M1", 4, stamp.at) fails Refusal.wrong_kind("GOOD")
  expect register.fit("GOOD", "M9", 0, stamp.at) fails Refusal.unknown("M9")
}

test "only a loose and empty part can be scrapped or deleted" {
  var register = full_support()
  register.remove("M1-S1", stamp.at)
  expect register.delete("M1-S1") fails Refusal.not_in_stock("M1-S1")
  expect register.scrap("M1-S2") fails Refusal.not_in_stock("M1-S2")
  expect register.scrap("SUP") fails Refusal.not_empty("SUP")

  register.remove("M1-PB", stamp.at)
  register.scrap("M1-PB")
  expect retest(edit register, "M1-PB", :a) fails Refusal.gone("M1-PB")
}

test "a sensor's test needs a voltage" {
  var register = full_support()
  test_without = Test { measured: earning(:power, :a), stamp }
  expect register.record("M1-S1", test_without) fails Refusal.wrong_voltage("M1-S1")
}

test "a test can't have a reading of a measurement that its kind lacks" {
  var register = full_support()
  stray = Test { measured: TestResult { readings: [(0, 5), (1, 5)] }, stamp }
  expect register.record("M1-PB", stray) fails Refusal.stray_reading("M1-PB")
}

test "a register reads back as it was saved" (seed: Int) {
  (register, _) = drawn_workshop(seed)
  expect json.decode<Register>(json.encode(register)).parts == register.parts
}

test "a saved register that breaks a rule isn't read" {
  var register = full_support()
  register.remove("M6", stamp.at)
  saved = json.encode(register)
  (from, to) = each(
    (`["M2-S1",`, `["M1-S1",`),
    (`["M2-S1",`, `[null,`),
    (`["M2-S1",`, `[`),
    (`"M5",null]`, `"M5","M6"]`),
    (`"serial":"M6-RB","kind":"readout"`, `"serial":"M6-RB","kind":"power"`),
    (`"serial":"M6",`, `"serial":"M7",`),
    (`"void_count":1`, `"void_count":2`),
    (`[[0,700.00]]`, `[]`),
    (`[[0,700.00]]`, `[[1,700.00]]`),
    (`[[0,700.00]]`, `[[0,700.00],[0,2000.00]]`),
    (`"is_required":true`, `"is_required":false`),
    (`"better":"lower"`, `"better":"higher"`),
  )
  expect saved.contains(from)
  expect json.try_decode<Register>(saved.replace(from, to)) is none
}

test "a register grades by its own criteria, and keeps them when it's saved" {
  var register = full_support()
  leakage = register.criteria.sensor[0]
  register.revise(:sensor, [Measurement { ..leakage, limits: Limits { a: 0.8, b: 2.5, c: 5 } }])
  expect json.decode<Register>(json.encode(register)).grade("SUP") == :b
}

test "a measurement is fixed by its first reading, even one of a part that's been written off" {
  var register = Register()
  leakage = register.criteria.sensor[0]
  stock(edit register, "P1", :power, :a)
  give(edit register, :sensor, Measurement { ..breakdown, unit: "kV", limits: flatness.limits })
  give(edit register, :sensor, breakdown)
  register.add("S1", :sensor)
  measure(edit register, "S1", [none, 500])
  register.scrap("S1")

  expect register.revise(:sensor, [leakage]) fails Refusal.measurement_kept("Breakdown")
  expect give(edit register, :sensor, Measurement {
    ..breakdown,
    id: 2,
  }) fails Refusal.measurement_kept("Breakdown")

  changed = each(
    Measurement { ..breakdown, unit: "kV" },
    Measurement { ..breakdown, limits: flatness.limits },
  )
  expect give(edit register, :sensor, changed) fails Refusal.measurement_fixed("Breakdown")

  // No sensor has a leakage current, and the power board's reading is of something else.
  register.revise(:sensor, [Measurement { ..breakdown, name: "Vbd" }])
  expect register.parts["S1"].tests[0].measured.reading_of(register.criteria.sensor[0]) == 500
}
