// Where a new test goes among a part's others, and whether it's void from the start.
import ./criteria { Measurement }
import ./parts { Part, Test }
import ./test_results { TestResult }

pub fn enter(edit part: Part, take test: Test) {
  position = position_for(part, test.measured)
  if would_void(part, test.measured) { part.void_count += 1 }
  part.tests.insert(position, test)
}

// Returns where a new test goes among the others. One with no time of its own goes last, and the
// others keep their order, even if a computer's clock was wrong.
pub fn position_for(part: Part, measured: TestResult) -> Size {
  at = measured.at else return part.tests.size
  position = part.tests.find_where(test => test.measured_at() > at) else part.tests.size
  if part.has_changed_since(at) { min(position, part.void_count) } else { position }
}

// A test from before the assembly last changed is void, however late it's entered.
pub fn would_void(part: Part, measured: TestResult) -> Bool {
  (measured.at is some(at) and part.has_changed_since(at))
    or position_for(part, measured) < part.void_count
}

// The rest of this file says why that's right, and is never run.

// The part has this one test more, and nothing else about it is different.
pub spec fn is_entered(was: Part, now: Part, test: Test) -> Bool {
  adds_test(was, now, test, position_for(was, test.measured))
    and now.void_count == was.void_count + Int(would_void(was, test.measured))
    and now == Part { ..was, tests: now.tests, void_count: now.void_count }
}

// The other tests are as they were and in the same order, and the same ones of them are void.
pub spec fn adds_test(was: Part, now: Part, test: Test, at: Size) -> Bool {
  at <= was.tests.size
    and now.tests == was.tests[..at] + [test] + was.tests[at..]
    and ((at >= was.void_count and now.void_count == was.void_count)
      or (at <= was.void_count and now.void_count == was.void_count + 1))
}

// These harms are stated from the times alone, and hold whatever any clock has said.
pub proof fn a_late_entry_hides_nothing(
  was: Part,
  now: Part,
  test: Test,
  measurement: Measurement,
) {
  require is_entered(was, now, test)

  // A dated reading overrides none that was measured later.
  claim if test.measured.at is some(at) and any other in was.tests {
    other.measured_at() > at and other.measured.reading_of(measurement) is not none
  } {
    now.last_reading(measurement) == was.last_reading(measurement)
      and now.valid_reading(measurement) == was.valid_reading(measurement)
  }

  // Nor does it count if it's from before the assembly last changed.
  claim if test.measured.at is some(at) and was.changed_at is some(changed) and at < changed {
    now.valid_reading(measurement) == was.valid_reading(measurement)
  }

  // A test does nothing to a measurement that it doesn't have.
  claim if test.measured.reading_of(measurement) is none {
    now.last_reading(measurement) == was.last_reading(measurement)
      and now.valid_reading(measurement) == was.valid_reading(measurement)
  }
}

// The tests are in order of time, and the last change comes between the void ones and the rest.
// Only a clock that goes back can make this false.
pub spec fn is_in_order(part: Part) -> Bool {
  every at, test in part.tests {
    (every earlier in 0..at { part.tests[earlier].measured_at() <= test.measured_at() })
      and if at < part.void_count {
        part.changed_at is some(changed) and test.measured_at() <= changed
      } else {
        not part.has_changed_since(test.measured_at())
      }
  }
}

// Whether nothing in the part's record is from after this moment.
pub spec fn is_all_before(part: Part, at: Moment) -> Bool {
  not part.has_changed_since(at) and every test in part.tests { test.measured_at() <= at }
}

pub proof fn the_latest_measured_counts(
  was: Part,
  now: Part,
  test: Test,
  measurement: Measurement,
) {
  require is_entered(was, now, test) and was.void_count <= was.tests.size
  require is_in_order(was) and is_all_before(was, test.stamp.at)
  claim is_in_order(now)

  // Of two that were measured at the same moment, the one entered last is the later.
  claim if test.measured.reading_of(measurement) is some(reading)
      and not was.has_changed_since(test.measured_at())
      and every other in was.tests {
        other.measured_at() <= test.measured_at() or other.measured.reading_of(measurement) is none
      } {
    now.valid_reading(measurement) == reading
  }

  claim now.volts()
    == if was.tests.any(it => it.measured_at() > test.measured_at()) {
      was.volts()
    } else {
      test.measured.volts
    }
}
