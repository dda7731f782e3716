// What a retest changes, and how far a failure reaches.
import ./criteria { Measurement }
import ./grades { Grade }
import ./grading { grade_by, has_failed, is_support_over_limit, own_grade }
import ./parts { Part, Stamp, Test }
import ./register {
  Parts, Register, earns, grade_follows_contents, is_fitted_in, is_inside, only_sets,
}
import ./test_order { position_for, would_void }
import ./test_results { TestResult }

pub data Regrade { key serial: Text, from: Grade, to: Grade }

// Returns what a test would do to the grades of a part and of the assemblies that it's in.
pub fn regrades(register: Register, serial: Str, measured: TestResult) -> List<Regrade> {
  claim if succeeds {
    every it: Text {
      result.any(change => change.serial == it)
        == (it == serial or is_inside(register.parts, serial, it))
    }
  }

  claim if succeeds and any measurement in register.criteria.of(register.parts[serial].kind) {
    would_fail(register.parts[serial], measured, measurement)
  } {
    every change in result { change.to == :failed }
  }

  var trial = copy register
  trial.record(serial, Test { measured, stamp: Stamp { at: measured.at else Moment.epoch() } })
  prove every measurement in register.criteria.of(register.parts[serial].kind) {
    if would_fail(register.parts[serial], measured, measurement) {
      grade_by(trial.parts[serial], measurement) == :failed
        and own_grade(trial.parts[serial], trial.criteria) == :failed
    }
  }

  chain = [Text(serial)] + register.assemblies_around(serial)
  prove every it in chain {
    if own_grade(trial.parts[serial], trial.criteria) == :failed { trial.grade(it) == :failed }
  } by {
    a_retest_reaches_its_assemblies_alone(register, trial, serial, it)
  }

  chain.map(it => Regrade { serial: it, from: register.grade(it), to: trial.grade(it) })
}

// The reading is past its limit and isn't void, and no later test has that measurement.
pub spec fn would_fail(part: Part, measured: TestResult, measurement: Measurement) -> Bool {
  measured.reading_of(measurement) is some(reading)
    and measurement.limits.grade(reading) == :failed
    and not would_void(part, measured)
    and every at, test in part.tests {
      at < position_for(part, measured) or test.measured.reading_of(measurement) is none
    }
}

// Returns the parts that fail on a measurement of their own, out of this one and all that's inside
// it.
pub fn causes(register: Register, serial: Str) -> List<Part> {
  claim every part in result { register.parts.get(part.serial) == part }
  claim every it, part in register.parts {
    result.has(part)
      == ((it == serial or is_inside(register.parts, it, serial))
        and (own_grade(part, register.criteria) == :failed
          or is_support_over_limit(part, register.criteria))
        and not part.is_gone())
  }

  found = ([Text(serial)] + register.contents(serial)).filter_map(it => register.parts.get(it))
  found.filter(part => has_failed(part, register.criteria) and not part.is_gone())
}

pub data Impact {
  assemblies: List<Text>,        // These fail because they contain the part.
  glued: List<Text>,             // These are lost if its module is dismantled.
  bolted: List<Text>,            // These haven't failed, and can be unbolted.
  batch_mates: List<Text>,       // These may have the same fault.
  batch_assemblies: List<Text>,  // These are the other assemblies that have one of those.
}

pub fn of(register: Register, part: Part) -> Impact {
  spec all = register.parts
  claim every it: Text { result.assemblies.has(it) == is_inside(all, part.serial, it) }
  claim every it: Text {
    result.glued.has(it) == (is_neighbor(all, it, part.serial) and is_glued(all, it))
  }

  claim every it: Text {
    result.bolted.has(it)
      == (is_neighbor(all, it, part.serial)
        and not is_glued(all, it)
        and earns(register, it, :pending))
  }

  claim every it: Text { result.batch_mates.has(it) == shares_batch(all, it, part) }
  claim every it: Text {
    result.batch_assemblies.has(it)
      == (it != part.serial and not is_inside(all, part.serial, it) and any mate, _ in all {
        shares_batch(all, mate, part) and is_fitted_in(all, mate, it)
      })
  }

  assemblies = register.assemblies_around(part.serial)
  chain = [part.serial] + assemblies
  prove every it: Text {
    chain.has(it) == (it == part.serial or is_inside(all, part.serial, it))
  }

  neighbors = neighbors_of(register, chain)
  mates = batch_mates(register, part)

  parents = parents_of(register, mates)

  Impact {
    assemblies,
    glued: neighbors.filter(it => register.parts[it].kind.is_glued),
    bolted: reusable(register, neighbors),
    batch_mates: mates,
    batch_assemblies: parents.filter(it => not chain.has(it)),
  }
}

fn neighbors_of(register: Register, chain: [Text]) -> List<Text> {
  claim every it: Text {
    result.has(it)
      == (not chain.has(it)
        and register.parts.get(it)?.place is some(:fitted(parent, _))
        and chain.has(parent))
  }

  chain.flat_map(it => register.parts_in(it)).filter(it => not chain.has(it))
}

fn reusable(register: Register, serials: [Text]) -> List<Text> {
  claim every it: Text {
    result.has(it)
      == (serials.has(it) and not is_glued(register.parts, it) and earns(register, it, :pending))
  }

  serials.filter(it => not register.parts[it].kind.is_glued and register.grade(it) != :failed)
}

fn parents_of(register: Register, serials: [Text]) -> List<Text> {
  claim every it: Text {
    result.has(it) == any serial in serials { is_fitted_in(register.parts, serial, it) }
  }

  parents = Set.of(serials.filter_map(it => register.parts.get(it)?.parent()))
  prove every serial in serials {
    if register.parts.get(serial)?.place is some(:fitted(parent, _)) {
      parents.has(parent) and register.parts.keys().has(parent)
    }
  }

  register.parts.keys().filter(it => parents.has(it)).sorted()
}

fn batch_mates(register: Register, part: Part) -> List<Text> {
  claim every it: Text { result.has(it) == shares_batch(register.parts, it, part) }

  register.select(other => is_batch_mate(part, other)).map(mate => mate.serial)
}

fn is_batch_mate(part: Part, other: Part) -> Bool {
  not part.batch.is_empty()
    and other.batch_key() == part.batch_key()
    and other.kind == part.kind
    and other.serial != part.serial
    and not other.is_gone()
}

// A neighbor is in a slot of the part, or of an assembly around it, and doesn't contain the part.
pub spec fn is_neighbor(all: Parts, other: Text, serial: Text) -> Bool {
  all.get(other)?.place is some(:fitted(parent, _))
    and (parent == serial or is_inside(all, serial, parent))
    and other != serial
    and not is_inside(all, serial, other)
}

pub spec fn is_glued(all: Parts, serial: Text) -> Bool {
  all.get(serial)?.kind is some(:sensor | :readout)
}

pub spec fn shares_batch(all: Parts, serial: Text, part: Part) -> Bool {
  all.get(serial) is some(other)
    and serial != part.serial
    and part.batch != ""
    and (other.batch.upper_ascii(), other.kind) == (part.batch.upper_ascii(), part.kind)
    and other.place is :stock | :fitted(_, _)
}

// The assemblies around a part are all that its retest can affect, and a failure fails each of
// them.
pub proof fn a_retest_reaches_its_assemblies_alone(
  before: Register,
  after: Register,
  serial: Text,
  other: Text,
) {
  require before.parts.has(serial) and after.parts.has(serial) and before.parts.has(other)
  require after.criteria == before.criteria
  require only_sets(before.parts, after.parts, serial, Part {
    ..before.parts[serial],
    tests: after.parts[serial].tests,
    void_count: after.parts[serial].void_count,
  })

  claim if other == serial or is_inside(before.parts, serial, other) {
    if own_grade(after.parts[serial], after.criteria) == :failed { after.grade(other) == :failed }
  } else {
    after.grade(other) == before.grade(other)
  }

  prove every it: Text {
    is_inside(after.parts, it, other) == is_inside(before.parts, it, other)
  }

  if other != serial and not is_inside(before.parts, serial, other) {
    grade_follows_contents(before, after, other)
  }
}
