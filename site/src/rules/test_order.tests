import random
import ./fixtures { breakdown, earning, give, january }
import ./grades { Reading }
import ./parts { Stamp }
import ./register { Refusal, Register }
import ./test_results { Volts, readings_of }

// The model keeps the tests in the order of entry, and searches them for the latest.
test "a sensor's readings and voltage go by when they were measured" (seed: Int) {
  var rng = random.new(seed), register = Register(), now = january(8), entered = List<Test>()
  give(edit register, :sensor, breakdown)
  register.add("S", :sensor)
  measurements = copy register.criteria.sensor
  for number in 1..=12 {
    now += 1m * rng.below(2)
    reading = Reading(grades.Figure.units(number))
    cells: List<List<Reading?>> = [[reading], [none, reading], [reading, reading]]
    readings = readings_of(measurements, cells[rng.below(3)]) else panic("it has a reading")
    at: Moment? = if rng.chance(0.3) { none } else { now - 1m * rng.below(6) }
    measured = TestResult { readings, volts: Volts(number), at }
    entered.push(Test { measured, stamp: Stamp { at: now } })
    register.record("S", entered[number - 1])

    by_time = entered.sorted_by(it => (it.measured.at else it.stamp.at, it.measured.volts else 1))
    sensor = register.part("S")
    expect sensor.tests == by_time and sensor.volts() == by_time[number - 1].measured.volts
    for measurement in measurements {
      expect sensor.valid_reading(measurement)
        == by_time.filter_map(it => it.measured.reading_of(measurement)).last()
    }
  }
}

test "a test with no time is the newest, even if the clock has gone back" {
  var register = Register()
  register.add("P", :power)
  register.record("P", Test { measured: earning(:power, :a), stamp: Stamp { at: january(20) } })
  today = Stamp { at: january(8) }
  register.record("P", Test { measured: earning(:power, :failed), stamp: today })
  expect register.grade("P") == :failed

  measured = TestResult { ..earning(:power, :b), at: january(7) }
  register.record("P", Test { measured, stamp: today })
  expect register.part("P").tests.map(it => it.measured_at()) == [7, 20, 8].map(it => january(it))
}

test "a test can be measured just as it's entered, and no later" {
  var register = Register()
  register.add("P", :power)
  measured = TestResult { ..earning(:power, :a), at: january(8) }
  early = Test { measured, stamp: Stamp { at: january(8) - 1ms } }
  expect register.record("P", early) fails Refusal.future_time
  register.record("P", Test { measured, stamp: Stamp { at: january(8) } })
  expect register.part("P").tests.size == 1
}
