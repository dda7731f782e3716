import random
import ./drawn { drawn_workshop }
import ./fixtures { book_of, breakdown, full_support, measure, retest, stamp }
import ./grades { Figure, Limits, Reading }

fn with_limits(register: Register, kind: Kind, limits: Limits) -> Revision {
  propose(register, kind, [Measurement { ..register.criteria.of(kind)[0], limits }])
}

test "a change is one entry, with the old and new values, in each listed part's history" {
  var register = full_support()
  retest(edit register, "SUP", :c)
  register.remove("M1-S1", stamp.at)
  var book = book_of(register)
  leakage = register.criteria.sensor[0]
  optional = Measurement { ..breakdown, unit: "", is_required: false }
  sensors: List<Measurements> = [[leakage, optional], [Measurement { ..leakage, name: "Ileak" }]]
  for measurements in sensors {
    book = book.after([:revise(propose(book.register, :sensor, measurements))], stamp)
  }

  stricter = with_limits(book.register, :support, Limits { a: 5, b: 8, c: 11.99 })
  book = book.after([:revise(stricter)], stamp)
  expect book.entries.map(entry => entry.text) == [
    "Changed the criteria for sensors. Added Breakdown (no unit; optional, higher is better; limits 500, 450 and 400).",
    "Changed the criteria for sensors. Leakage current (µA; required, lower is better; limits 1, 2.50 and 5) is now Ileak (µA; required, lower is better; limits 1, 2.50 and 5). Removed Breakdown (no unit; optional, higher is better; limits 500, 450 and 400).",
    "Changed the criteria for supports. Temperature rise (K; required, lower is better; limits 5, 8 and 12) is now Temperature rise (K; required, lower is better; limits 5, 8 and 11.99).",
  ]
  expect stricter.preview == Preview { regrades: [], now_failed: ["SUP"], no_longer_failed: [] }
  expect book.entries.map(entry => entry.serials) == [[], [], ["SUP"]]
}

test "a change is refused once the criteria or its preview are no longer what was seen" {
  var register = full_support()
  revision = with_limits(register, :power, Limits { a: 10, b: 15, c: 35 })
  var other = copy register
  apply(edit other, with_limits(other, :module, Limits { a: 700, b: 850, c: 999 }))
  expect apply(edit other, revision) fails Refusal.criteria_changed

  other = copy register
  measure(edit other, "M1-PB", [16])
  expect apply(edit other, revision) fails Refusal.preview_changed

  // This retest is grade B either way.
  measure(edit register, "M1-PB", [15])
  apply(edit register, revision)
  expect register.criteria.power[0].limits.b == 15
}

test "a change regrades just what its preview lists, and alters no part's record" (seed: Int) {
  (before, _) = drawn_workshop(seed)
  var rng = random.new(seed)
  kind = Kind.all[rng.below(Kind.all.size)]
  first = before.criteria.of(kind)[0]
  percent = [50, 90, 100, 250][rng.below(4)]
  [a, b, c] = [first.limits.a, first.limits.b, first.limits.c].map(
    it => Reading(Figure.units(it.units * percent / 100))
  ) else panic("there are three")
  var measurements: List<Measurement> = [Measurement { ..first, limits: Limits { a, b, c } }]
  if rng.chance(0.4) {
    measurements.push(Measurement { ..breakdown, is_required: rng.chance(0.5) })
  }

  revision = propose(before, kind, measurements)
  book = book_of(before).after([:revise(revision)], stamp)
  after = book.register

  expect after.parts == before.parts and book.entries.size == 1
  expect Set.of(book.entries[0].serials).size == book.entries[0].serials.size
  for serial, part in before.parts {
    change = Regrade { serial, from: before.grade(serial), to: after.grade(serial) }
    is_regraded = change.from != change.to and not part.is_gone()
    expect revision.preview.regrades.count(it => it.serial == serial) == Int(is_regraded)
    expect revision.preview.regrades.has(change) == is_regraded

    last = if part.kind is :support { part.tests.last()?.measured.readings[0].1 } else { none }
    was_failed = last is some(it) and it > 12
    is_failed = last is some(it) and it > after.criteria.support[0].limits.c
    expect revision.preview.now_failed.has(serial) == (is_failed and not was_failed)
    expect revision.preview.no_longer_failed.has(serial) == (was_failed and not is_failed)
    expect book.history(serial).size == Int(is_regraded or was_failed != is_failed)
    expect after.contents(serial).all(it => after.grade(it).meets(after.grade(serial)))
  }
}
