// What the register knows about one part. A module and a support are parts too.
// test_order.stet puts its tests in order, and grading.stet grades it by them.
import ./criteria { Measurement }
import ./grades { Reading }
import ./kinds { Kind }
import ./test_results { TestResult, Volts }

// When something was done, and by whom.
pub data Stamp { at: Moment, by: Text = "" }

pub data Test { measured: TestResult, stamp: Stamp }

pub fn Test.measured_at(self) -> Moment { @measured.at else @stamp.at }

pub type Place =
  | stock
  | fitted(assembly: Text, slot: Size)
  | lost(module: Text)  // It was glued into this module, and didn't survive being taken out.
  | scrapped

// `slots` has the serial of the part in each slot. `tests` are in the order they were measured, and
// the first `void_count` of them are from before the assembly was last changed. That was at
// `changed_at`, which is when a part last came or went, in its own slots or in its modules'.
pub data Part {
  key serial: Text,
  kind: Kind,
  batch: Text = "",
  place: Place = :stock,
  slots: List<Text?> = [],
  tests: List<Test> = [],
  void_count: Size = 0,
  changed_at: Moment? = none,
}

pub fn Part.is_gone(self) -> Bool {
  claim result == (@place is not :stock | :fitted(_, _))

  @place is :lost(_) | :scrapped
}

// `batch` is kept as it was typed, so batches are compared by this. "W7" and "w7" are one.
pub fn Part.batch_key(self) -> Text { @batch.upper_ascii() }

// Returns the serial of the assembly that the part is fitted in.
pub fn Part.parent(self) -> Text? {
  if @place is :fitted(assembly, _) { assembly } else { none }
}

pub fn Part.is_tested_by(self, measurements: [Measurement]) -> Bool {
  @tests.all(test => test.measured.is_of(measurements))
}

pub fn Part.has_valid_test(self) -> Bool { @void_count < @tests.size }

pub fn Part.has_changed_since(self, at: Moment) -> Bool { @changed_at is some(last) and at < last }

// A clock that has gone back doesn't make an earlier change any older.
pub fn Part.last_change_with(self, at: Moment) -> Moment {
  if @changed_at is some(last) and at < last { last } else { at }
}

// Returns the position of the latest test that has a reading of this measurement, void or not.
pub fn Part.last_test_of(self, measurement: Measurement) -> Size? {
  claim if result is some(at) {
    at < @tests.size and @tests[at].measured.reading_of(measurement) is not none
  }

  claim every at, test in @tests {
    if test.measured.reading_of(measurement) is not none { result is some(last) and at <= last }
  }

  @tests.find_last_where(test => test.measured.reading_of(measurement) is not none)
}

pub fn Part.last_reading(self, measurement: Measurement) -> Reading? {
  @tests[try @last_test_of(measurement)].measured.reading_of(measurement)
}

// Returns the reading that counts. It's the latest, whether it's better or worse than those before.
pub fn Part.valid_reading(self, measurement: Measurement) -> Reading? {
  claim (result is none) == every at, test in @tests {
    at < @void_count or test.measured.reading_of(measurement) is none
  }

  claim result is none or result == @last_reading(measurement)

  if (try @last_test_of(measurement)) < @void_count { none } else { @last_reading(measurement) }
}

pub fn Part.volts(self) -> Volts? {
  claim result == if @tests.is_empty() { none } else { @tests[@tests.size - 1].measured.volts }

  (try @tests.last()).measured.volts
}
