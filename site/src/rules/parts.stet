// What the register knows about one part. A module and a support are parts too.
import json { Json }
import ./criteria { Criteria, Gauge }
import ./grades { Grade, Reading }
import ./kinds { Kind }

pub type Volts = Int where 1 <= it <= 9999, "A voltage is a whole number from 1 to 9999."

// When something was done, and by whom.
pub data Stamp { at: Moment, by: Text = "" }

// Each reading comes after the id of the measurement that it's of.
pub type Readings = List<(Int, Reading)> where it.size >= 1 and has_each_once(it)

fn has_each_once(readings: [(Int, Reading)]) -> Bool {
  readings.size < 2 or readings.all(one => readings.count(other => other.0 == one.0) == 1)
}

// Only a sensor's test has `volts`, which is its operating voltage.
pub data Measurement { readings: Readings, volts: Volts? = none, note: Text = "" }

pub Measurement is Json {
  version = 2
  fn upgrade(take old: MeasurementV1) -> Measurement {
    Measurement { readings: [(0, old.reading)], volts: old.volts, note: old.note }
  }
}

// A kind used to have one measurement, which is the one with id 0 in the standard criteria.
data MeasurementV1 { reading: Reading, volts: Volts? = none, note: Text = "" }
pub MeasurementV1 is Json

pub fn Measurement.reading_of(self, gauge: Gauge) -> Reading? {
  (try @readings.first_where(it => it.0 == gauge.id)).1
}

pub fn Measurement.is_of(self, gauges: [Gauge]) -> Bool {
  @readings.all(it => gauges.any(gauge => gauge.id == it.0))
}

pub data Test { measured: Measurement, stamp: Stamp }

pub type Place =
  | stock
  | fitted(assembly: Text, slot: Size)
  | lost(module: Text)  // It was glued into this module, and didn't survive being taken out.
  | scrapped

// `slots` has the serial of the part in each slot. `tests` are in the order they were recorded, and
// the first `void_count` of them are from before the assembly was last changed.
pub data Part {
  key serial: Text,
  kind: Kind,
  batch: Text = "",
  place: Place = :stock,
  slots: List<Text?> = [],
  tests: List<Test> = [],
  void_count: Size = 0,
}

pub fn Part.is_gone(self) -> Bool {
  claim result == (@place is not :stock | :fitted(_, _))

  @place is :lost(_) | :scrapped
}

// `batch` is kept as it was typed, so batches are compared by this. "W7" and "w7" are one.
pub fn Part.batch_key(self) -> Text { @batch.upper_ascii() }

// Returns the serial of the assembly that the part is fitted in.
pub fn Part.holder(self) -> Text? {
  if @place is :fitted(assembly, _) { assembly } else { none }
}

pub fn Part.is_tested_by(self, gauges: [Gauge]) -> Bool {
  @tests.all(test => test.measured.is_of(gauges))
}

// Returns the grade of the latest test, without regard to what's inside the part.
pub fn Part.own_grade(self, criteria: Criteria) -> Grade {
  claim (result == :pending) == (@void_count >= @tests.size)

  // The latest test decides, whether it's better or worse than those before it.
  claim if result != :pending and @tests.last() is some(latest) {
    result == criteria.of(@kind)[0].limits.grade(latest.measured.readings[0].1)
  }

  if @void_count >= @tests.size { return :pending }
  criteria.of(@kind)[0].limits.grade(@tests[@tests.size - 1].measured.readings[0].1)
}

// Only the support's own test counts, since a failed module fails its support too. It counts even
// if it's void, since changing the modules doesn't mend the support.
pub fn Part.is_failed_support(self, criteria: Criteria) -> Bool {
  claim result == @is_support_over_limit(criteria)

  @kind is :support
    and @tests.last() is some(latest)
    and criteria.of(@kind)[0].limits.grade(latest.measured.readings[0].1) == :failed
}

// Whether the part itself has failed, without regard to what's inside it.
pub fn Part.has_failed(self, criteria: Criteria) -> Bool {
  @own_grade(criteria) == :failed or @is_failed_support(criteria)
}

// This goes by the readings alone, so nothing that voids a test can change it.
pub spec fn Part.is_support_over_limit(self, criteria: Criteria) -> Bool {
  @kind == :support
    and @tests.last() is some(latest)
    and latest.measured.readings[0].1 > criteria.of(Kind.support)[0].limits.c
}

pub fn Part.volts(self) -> Volts? {
  claim result == if @tests.is_empty() { none } else { @tests[@tests.size - 1].measured.volts }

  (try @tests.last()).measured.volts
}

// A serial goes in addresses and on labels, so it has only plain characters.
pub fn is_serial(text: Str) -> Bool {
  1 <= text.size <= 32 and text.bytes.all(c => c is 'A'..='Z' | '0'..='9' | '-' | '_')
}

// Returns a typed serial as the register spells it, so that "s-1" and "S-1 " are the same part.
pub fn tidy_serial(typed: Str) -> Text { typed.trim().upper_ascii() }

expect is_serial("A") and is_serial("AZ_09-".repeat(5) + "XX")
expect ["", "a", "A B", "A/B", "É", "X".repeat(33)].all(text => not is_serial(text))
