// What the register knows about one part. A module and a support are parts too.
import ./criteria { Criteria, Measurement }
import ./grades { Grade, Reading, worse }
import ./kinds { Kind }
import ./test_results { TestResult, Volts }

// When something was done, and by whom.
pub data Stamp { at: Moment, by: Text = "" }

pub data Test { measured: TestResult, stamp: Stamp }

pub fn Test.measured_at(self) -> Moment { @measured.at else @stamp.at }

pub type Place =
  | stock
  | fitted(assembly: Text, slot: Size)
  | lost(module: Text)  // It was glued into this module, and didn't survive being taken out.
  | scrapped

// `slots` has the serial of the part in each slot. `tests` are in the order they were measured, and
// the first `void_count` of them are from before the assembly was last changed. That was at
// `changed_at`, which is when a part last came or went, in its own slots or in its modules'.
pub data Part {
  key serial: Text,
  kind: Kind,
  batch: Text = "",
  place: Place = :stock,
  slots: List<Text?> = [],
  tests: List<Test> = [],
  void_count: Size = 0,
  changed_at: Moment? = none,
}

pub fn Part.is_gone(self) -> Bool {
  claim result == (@place is not :stock | :fitted(_, _))

  @place is :lost(_) | :scrapped
}

// `batch` is kept as it was typed, so batches are compared by this. "W7" and "w7" are one.
pub fn Part.batch_key(self) -> Text { @batch.upper_ascii() }

// Returns the serial of the assembly that the part is fitted in.
pub fn Part.parent(self) -> Text? {
  if @place is :fitted(assembly, _) { assembly } else { none }
}

pub fn Part.is_tested_by(self, measurements: [Measurement]) -> Bool {
  @tests.all(test => test.measured.is_of(measurements))
}

pub fn Part.has_valid_test(self) -> Bool { @void_count < @tests.size }

pub fn Part.has_changed_since(self, at: Moment) -> Bool { @changed_at is some(last) and at < last }

// A clock that has gone back doesn't make an earlier change any older.
pub fn Part.last_change_with(self, at: Moment) -> Moment {
  if @changed_at is some(last) and at < last { last } else { at }
}

// Returns the position of the latest test that has a reading of this measurement, void or not.
pub fn Part.last_test_of(self, measurement: Measurement) -> Size? {
  claim if result is some(at) {
    at < @tests.size and @tests[at].measured.reading_of(measurement) is not none
  }

  claim every at, test in @tests {
    if test.measured.reading_of(measurement) is not none { result is some(last) and at <= last }
  }

  @tests.find_last_where(test => test.measured.reading_of(measurement) is not none)
}

pub fn Part.last_reading(self, measurement: Measurement) -> Reading? {
  @tests[try @last_test_of(measurement)].measured.reading_of(measurement)
}

// Returns the reading that counts. It's the latest, whether it's better or worse than those before.
pub fn Part.valid_reading(self, measurement: Measurement) -> Reading? {
  claim (result is none) == every at, test in @tests {
    at < @void_count or test.measured.reading_of(measurement) is none
  }

  claim result is none or result == @last_reading(measurement)

  if (try @last_test_of(measurement)) < @void_count { none } else { @last_reading(measurement) }
}

// Returns the grade of one measurement, which is pending if it has no valid reading.
pub fn Part.grade_by(self, measurement: Measurement) -> Grade {
  if @valid_reading(measurement) is some(reading) {
    measurement.limits.grade(reading)
  } else {
    :pending
  }
}

// Whether a measurement is missing. An optional one is needed only if it last failed, since a
// repair may not have mended that.
pub fn Part.lacks(self, measurement: Measurement) -> Bool {
  @grade_by(measurement) == :pending and (measurement.is_required or @last_failed_on(measurement))
}

// Whether the latest reading is past its limit, void or not.
fn Part.last_failed_on(self, measurement: Measurement) -> Bool {
  @last_reading(measurement) is some(reading) and measurement.limits.grade(reading) == :failed
}

// Returns the part's own grade if every reading that it lacks turned out well.
pub fn Part.best_case(self, criteria: Criteria) -> Grade {
  claim every needed: Grade {
    result.meets(needed) == every measurement in criteria.of(@kind) {
      @grade_by(measurement) == :pending or @grade_by(measurement).meets(needed)
    }
  }

  claim result != :pending

  var worst = Grade.a
  for measurement in criteria.of(@kind) {
    grade = @grade_by(measurement)
    if grade != :pending { worst = worse(worst, grade) }
  }

  worst
}

// Returns the worst grade of the part's measurements, without regard to what's inside the part.
pub fn Part.own_grade(self, criteria: Criteria) -> Grade {
  claim every needed: Grade {
    result.meets(needed) == every measurement in criteria.of(@kind) {
      if measurement.is_required
          or @valid_reading(measurement) is not none
          or (@last_reading(measurement) is some(it)
            and not measurement.limits.is_within(it, measurement.limits.c)) {
        @grade_by(measurement).meets(needed)
      }
    }
  }

  claim if not @has_valid_test() { result == :pending }

  best = @best_case(criteria)
  if criteria.of(@kind).any(it => @lacks(it)) { worse(best, :pending) } else { best }
}

pub proof fn own_grade_follows_tests(was: Part, now: Part, criteria: Criteria) {
  require now.kind == was.kind and now.tests == was.tests and now.void_count == was.void_count
  claim now.own_grade(criteria) == was.own_grade(criteria)
}

// Returns the measurements that hold the part's own grade down to what it is.
pub fn Part.deciders(self, criteria: Criteria) -> List<Measurement> {
  grade = @own_grade(criteria)
  criteria.of(@kind)
    .filter(it => if grade == :pending { @lacks(it) } else { @grade_by(it) == grade })
}

// These are the harms, stated from the tests alone. Whatever the other readings are, one that's
// past its limit fails the part until that same measurement is taken again, or if it's void, keeps
// the part from passing. Nor does a part pass without a valid reading of each required one.
pub proof fn a_good_reading_hides_nothing(
  part: Part,
  criteria: Criteria,
  measurement: Measurement,
  at: Size,
) {
  require criteria.of(part.kind).has(measurement)
  claim if at < part.tests.size
      and part.tests[at].measured.reading_of(measurement) is some(reading)
      and not measurement.limits.is_within(reading, measurement.limits.c)
      and every later in at + 1..part.tests.size {
        part.tests[later].measured.reading_of(measurement) is none
      } {
    not part.own_grade(criteria).is_pass()
      and (at < part.void_count or part.own_grade(criteria) == :failed)
  }

  claim if measurement.is_required and part.own_grade(criteria).is_pass() {
    any valid, test in part.tests {
      valid >= part.void_count and test.measured.reading_of(measurement) is not none
    }
  }
}

// A support's reading counts as a failure even if it's void, since changing the modules doesn't
// mend the support.
pub fn Part.is_failed_on(self, measurement: Measurement) -> Bool {
  reading = if @kind is :support { @last_reading(measurement) } else { @valid_reading(measurement) }
  reading is some(it) and measurement.limits.grade(it) == :failed
}

pub fn Part.failures(self, criteria: Criteria) -> List<Measurement> {
  criteria.of(@kind).filter(it => @is_failed_on(it))
}

// Whether the part itself has failed, without regard to what's inside it.
pub fn Part.has_failed(self, criteria: Criteria) -> Bool {
  claim result == (@own_grade(criteria) == :failed or @is_support_over_limit(criteria))

  criteria.of(@kind).any(it => @is_failed_on(it))
}

// Only the support's own readings count, since a failed module fails its support too.
pub fn Part.is_failed_support(self, criteria: Criteria) -> Bool {
  claim result == @is_support_over_limit(criteria)

  @kind is :support and @has_failed(criteria)
}

// This goes by the readings alone, so nothing that voids a test can change it.
pub spec fn Part.is_support_over_limit(self, criteria: Criteria) -> Bool {
  @kind == :support and any measurement in criteria.support {
    @last_reading(measurement) is some(reading)
      and not measurement.limits.is_within(reading, measurement.limits.c)
  }
}

pub fn Part.volts(self) -> Volts? {
  claim result == if @tests.is_empty() { none } else { @tests[@tests.size - 1].measured.volts }

  (try @tests.last()).measured.volts
}
