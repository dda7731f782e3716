// What one test measured.
import json { Json }
import ./criteria { Measurement }
import ./grades { Grade, Reading }

pub type Volts = Int where 1 <= it <= 9999, "A voltage is a whole number from 1 to 9999."

// Each reading comes after the id of the measurement that it's of.
pub type Readings = List<(Int, Reading)> where it.size >= 1 and has_each_once(it)

fn has_each_once(readings: [(Int, Reading)]) -> Bool {
  readings.size < 2 or readings.all(one => readings.count(other => other.0 == one.0) == 1)
}

// `cells` has a reading or a blank for each measurement in order, and may stop early. If they're
// all blank, there's no test.
pub fn readings_of(measurements: [Measurement], cells: [Reading?]) -> Readings? {
  var readings = List<(Int, Reading)>()
  for at, cell in cells {
    if cell is some(reading) { readings.push((measurements[at].id, reading)) }
  }

  Readings.of(readings)
}

// All that one test measured. Only a sensor's has `volts`, which is its operating voltage. `at` is
// when it was measured, if that wasn't just as it was entered.
pub data TestResult {
  readings: Readings,
  volts: Volts? = none,
  note: Text = "",
  at: Moment? = none,
}

pub fn TestResult.reading_of(self, measurement: Measurement) -> Reading? {
  (try @readings.first_where(it => it.0 == measurement.id)).1
}

// Returns the worst grade of this one test's readings.
pub fn TestResult.grade(self, measurements: [Measurement]) -> Grade {
  grades = measurements.filter_map(it => it.limits.grade(try @reading_of(it)))
  grades.min_by(grade => grade.rank) else :pending
}

pub fn TestResult.is_of(self, measurements: [Measurement]) -> Bool {
  @readings.all(it => measurements.any(measurement => measurement.id == it.0))
}

pub TestResult is Json {
  version = 2
  fn upgrade(take old: TestResultV1) -> TestResult {
    TestResult { readings: [(0, old.reading)], volts: old.volts, note: old.note }
  }
}

// A kind used to have one measurement, which is the one with id 0 in the standard criteria.
data TestResultV1 { reading: Reading, volts: Volts? = none, note: Text = "" }
pub TestResultV1 is Json

pub proof fn a_reading_is_found_by_its_id(
  measured: TestResult,
  measurement: Measurement,
  reading: Reading,
) {
  claim (measured.reading_of(measurement) == reading)
    == measured.readings.has((measurement.id, reading))
}
