// Grades a part by its own readings. Register.grade adds what's inside it.
//
// Each measurement goes by its latest valid reading. A void one counts only if it's the latest and
// is past its limit, and then in just two ways: an optional measurement is missing, and a support
// stays failed. Those are `lacks` and `is_failed_on`.
import ./criteria { Criteria, Measurement }
import ./grades { Grade, worse }
import ./parts { Part }

// Returns the worst grade of the part's measurements, without regard to what's inside the part.
pub fn own_grade(part: Part, criteria: Criteria) -> Grade {
  claim every needed: Grade {
    result.meets(needed) == every measurement in criteria.of(part.kind) {
      if measurement.is_required
          or part.valid_reading(measurement) is not none
          or (part.last_reading(measurement) is some(it)
            and not measurement.limits.is_within(it, measurement.limits.c)) {
        grade_by(part, measurement).meets(needed)
      }
    }
  }

  claim if not part.has_valid_test() { result == :pending }

  best = best_case(part, criteria)
  if criteria.of(part.kind).any(it => lacks(part, it)) { worse(best, :pending) } else { best }
}

// Returns the grade of one measurement, which is pending if it has no valid reading.
pub fn grade_by(part: Part, measurement: Measurement) -> Grade {
  if part.valid_reading(measurement) is some(reading) {
    measurement.limits.grade(reading)
  } else {
    :pending
  }
}

// Returns the part's own grade if every reading that it lacks turned out well.
pub fn best_case(part: Part, criteria: Criteria) -> Grade {
  claim every needed: Grade {
    result.meets(needed) == every measurement in criteria.of(part.kind) {
      grade_by(part, measurement) == :pending or grade_by(part, measurement).meets(needed)
    }
  }

  claim result != :pending

  var worst = Grade.a
  for measurement in criteria.of(part.kind) {
    grade = grade_by(part, measurement)
    if grade != :pending { worst = worse(worst, grade) }
  }

  worst
}

// Returns the measurements that hold the part's own grade down to what it is.
pub fn deciders(part: Part, criteria: Criteria) -> List<Measurement> {
  grade = own_grade(part, criteria)
  criteria.of(part.kind)
    .filter(it => if grade == :pending { lacks(part, it) } else { grade_by(part, it) == grade })
}

// Whether a measurement is missing. An optional one is needed only if it last failed, since a
// repair may not have mended that.
pub fn lacks(part: Part, measurement: Measurement) -> Bool {
  grade_by(part, measurement) == :pending
    and (measurement.is_required or last_failed_on(part, measurement))
}

// A support's reading counts as a failure even if it's void, since changing the modules doesn't
// mend the support.
pub fn is_failed_on(part: Part, measurement: Measurement) -> Bool {
  if part.kind is :support { return last_failed_on(part, measurement) }
  grade_by(part, measurement) == :failed
}

// Whether the latest reading is past its limit, void or not.
fn last_failed_on(part: Part, measurement: Measurement) -> Bool {
  part.last_reading(measurement) is some(reading) and measurement.limits.grade(reading) == :failed
}

pub fn failures(part: Part, criteria: Criteria) -> List<Measurement> {
  criteria.of(part.kind).filter(it => is_failed_on(part, it))
}

// Whether the part itself has failed, without regard to what's inside it.
pub fn has_failed(part: Part, criteria: Criteria) -> Bool {
  claim result == (own_grade(part, criteria) == :failed or is_support_over_limit(part, criteria))

  criteria.of(part.kind).any(it => is_failed_on(part, it))
}

// Only the support's own readings count, since a failed module fails its support too.
pub fn is_failed_support(part: Part, criteria: Criteria) -> Bool {
  claim result == is_support_over_limit(part, criteria)

  part.kind is :support and has_failed(part, criteria)
}

// The rest of this file says why that's right, and is never run.

// This goes by the readings alone, so nothing that voids a test can change it.
pub spec fn is_support_over_limit(part: Part, criteria: Criteria) -> Bool {
  part.kind == :support and any measurement in criteria.support {
    part.last_reading(measurement) is some(reading)
      and not measurement.limits.is_within(reading, measurement.limits.c)
  }
}

// These are the harms, stated from the tests alone. Whatever the other readings are, one that's
// past its limit fails the part until that same measurement is taken again, or if it's void, keeps
// the part from passing. Nor does a part pass without a valid reading of each required one.
pub proof fn a_good_reading_hides_nothing(
  part: Part,
  criteria: Criteria,
  measurement: Measurement,
  at: Size,
) {
  require criteria.of(part.kind).has(measurement)
  claim if at < part.tests.size
      and part.tests[at].measured.reading_of(measurement) is some(reading)
      and not measurement.limits.is_within(reading, measurement.limits.c)
      and every later in at + 1..part.tests.size {
        part.tests[later].measured.reading_of(measurement) is none
      } {
    not own_grade(part, criteria).is_pass()
      and (at < part.void_count or own_grade(part, criteria) == :failed)
  }

  claim if measurement.is_required and own_grade(part, criteria).is_pass() {
    any valid, test in part.tests {
      valid >= part.void_count and test.measured.reading_of(measurement) is not none
    }
  }
}

pub proof fn own_grade_follows_tests(was: Part, now: Part, criteria: Criteria) {
  require now.kind == was.kind and now.tests == was.tests and now.void_count == was.void_count
  claim own_grade(now, criteria) == own_grade(was, criteria)
}
