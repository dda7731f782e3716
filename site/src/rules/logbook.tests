import random
import ./fixtures { breakdown, earning, full_support, give, january, stamp, stock, stock_module }
import ./grades { Grade }
import ./grading { is_failed_support }
import ./test_results { Readings }

test "the log says what a replacement cost" {
  book = Logbook { register: full_support() }.after(
    [:add("NEW", :sensor, ""), :record("NEW", earning(:sensor, :b)), :replace("M1-S2", "NEW")],
    stamp,
  )
  expect book.entries.map(entry => entry.text) == [
    "Registered sensor NEW.",
    "Tested NEW: 2.50 µA at 100 V, grade B.",
    "Replaced M1-S2 with NEW in M1. M1-S2 was lost with the glue. This voided the tests of M1 and SUP.",
  ]
  expect ["NEW", "M1-S2", "SUP", "M2"].map(it => book.history(it).size) == [3, 1, 1, 0]
}

test "each job has its own sentence, in the history of every part that it touched" {
  book = Logbook { register: full_support() }.after(
    [
      :remove("M1-PB"),
      :dismantle("M2", []),
      :fit("M2-PB", "M1", 5),
      :scrap("M1-PB"),
      :dismantle("SUP", ["M3"]),
      :delete("M3-PB"),
    ],
    stamp,
  )
  expect book.entries.map(entry => entry.text) == [
    "Removed M1-PB from M1, power board. M1-PB went back to stock. This voided the tests of M1 and SUP.",
    "Dismantled M2: 1 back in stock, 5 lost with the glue.",
    "Fitted M2-PB in M1, power board.",
    "Scrapped M1-PB.",
    "Dismantled SUP and M3: 5 back in stock, 5 lost with the glue.",
    "Deleted the record of M3-PB.",
  ]
  expect ["SUP", "M1", "M2-PB", "M3-S1", "M4", "M4-S1"].map(it => book.history(it).size)
    == [4, 3, 2, 1, 1, 0]
}

test "each entry is read back as its own job's verb, and as no other's" {
  register = full_support()
  jobs: List<(Job, Verb?)> = [
    (:revise(revising.propose(register, :power, register.criteria.power)), none),
    (:add("P", :power, ""), :registered),
    (:record("P", earning(:power, :a)), none),
    (:replace("M1-PB", "P"), :replaced),
    (:remove("P"), :removed),
    (:build("NEW", []), :built),
    (:fit("P", "NEW", 5), :fitted),
    (:dismantle("NEW", []), :dismantled),
    (:scrap("P"), none),
    (:delete("M1-PB"), :deleted),
  ]
  book = Logbook { register }.after(jobs.map(it => it.0), stamp)
  expect book.entries.map(entry => entry.verb()) == jobs.map(it => it.1)
}

test "the log doesn't let a good test pass for the grade of a poor module" {
  var register = Register()
  stock_module(edit register, "M", :c)
  expect Logbook { register }.after([:record("M", earning(:module, :a))], stamp).entries[0].text
    == "Tested M: 700 e⁻, grade A. Because of its parts, it's grade C overall."
}

test "the log names each reading, and the measurement that keeps a good test from counting" {
  var register = Register()
  give(edit register, :sensor, Measurement { ..breakdown, unit: "" })
  register.add("S", :sensor)
  tests: List<Readings> = [[(0, 0.5)], [(0, 2), (1, 399)], [(0, 0.5)]]
  jobs = tests.map(readings => Job.record("S", TestResult { readings, volts: 300 }))
  expect Logbook { register }.after(jobs, stamp).entries.map(entry => entry.text) == [
    "Tested S: Leakage current 0.50 µA, operating at 300 V, grade A. Because of Breakdown, it's pending overall.",
    "Tested S: Leakage current 2 µA, Breakdown 399, operating at 300 V, failed.",
    "Tested S: Leakage current 0.50 µA, operating at 300 V, grade A. Because of Breakdown, it's failed overall.",
  ]
}

test "the log says that a test is voided even if it had left its module pending" {
  var register = full_support()
  give(edit register, :module, fixtures.flatness)
  expect Logbook { register }.after([:remove("M1-PB")], stamp).entries[0].text
    .ends_with("This voided the tests of M1 and SUP.")
}

test "a module can't be built with one sensor twice" {
  var register = Register()
  stock(edit register, "S", :sensor, :a)
  expect Logbook { register }.after([:build("M", ["S", "S"])], stamp) fails Refusal.not_in_stock(
    "S"
  )
}

fn random_job(edit rng: random.Rng, register: Register) -> Job {
  part = register.parts.value_at(rng.below(register.parts.size))
  slot = rng.below(6)
  kind = if rng.chance(0.5) { part.kind } else { part.kind.takes(slot) else part.kind }
  stocked = register.parts.values().filter(it => it.kind == kind and it.place == :stock)
  loose = rng.choice(stocked)?.serial else part.serial
  grade: Grade = rng.choice([Grade.a, :a, :b, :c, :failed]) else :a
  match rng.below(30) {
    0 => :dismantle(part.serial, register.parts_in(part.serial).filter(_ => rng.chance(0.3)))
    1 => :scrap(part.serial)
    2 => :delete(part.serial)
    3..=4 => :remove(part.serial)
    5..=9 => :replace(part.serial, loose)
    10..=19 => :fit(loose, part.serial, slot)
    else => :record(part.serial, earning(part.kind, grade))
  }
}

// This checks the harms from the outside, with its own memory of what was glued and what was
// tested.
test "no run of jobs doubles a part, frees a glued one or trusts a stale test" {
  var rng = random.new(each(0..10))
  var register = full_support()
  stock_module(edit register, "LOOSE", :b)
  for i in 0..18 { stock(edit register, "X{i}", Kind.all[i % 3], :a) }

  var book = Logbook { register }
  var ever_glued = Set<Text>()
  var tested_with = Map.of(register.parts.keys(), it => (it, register.contents(it)))
  for _ in 0..120 {
    job = random_job(edit rng, book.register)
    book = book.after([job], stamp) catch _ { continue }
    now = book.register
    if job is :record(serial, _) { tested_with[serial] = now.contents(serial) }

    fitted = now.parts.keys().flat_map(it => now.parts_in(it))
    expect Set.of(fitted).size == fitted.size
    for serial, part in now.parts {
      if part.kind is :sensor | :readout and fitted.has(serial) { ever_glued.add(serial) }
      expect not (ever_glued.has(serial) and part.place == :stock)
      expect now.contents(serial).all(it => now.grade(it).meets(now.grade(serial)))
      if now.grade(serial).is_pass() { expect tested_with[serial] == now.contents(serial) }
    }
  }

  expect book.entries.size > 20
}

fn measured_on(serial: Text, kind: Kind, grade: Grade, at: Moment) -> Job {
  :record(serial, TestResult { ..earning(kind, grade), at })
}

test "a pass from before a replacement is void, however late it's entered" {
  var register = full_support()
  stock(edit register, "NEW", :sensor, :a)
  changed = january(6)
  book = Logbook { register }.after([:replace("M1-S2", "NEW")], Stamp { at: changed })
  (at, grade) = each((changed - 1ms, Grade.pending), (changed, Grade.a))
  jobs = [
    measured_on("M1", :module, :a, at),
    measured_on("SUP", :support, :a, at),
    measured_on("M2", :module, :b, at),
  ]
  now = book.after(jobs, Stamp { at: january(8) }).register
  expect ["M1", "SUP", "M2"].map(it => own_grade(now.parts[it], now.criteria)) == [grade, grade, :b]
}

test "a clock that has gone back lets no test from before a change count" {
  var book = Logbook { register: full_support() }
  book = book.after([:remove("M1-PB")], Stamp { at: january(6) })
  jobs: List<Job> = [:fit("M1-PB", "M1", 5), :record("M1", earning(:module, :b))]
  book = book.after(jobs, Stamp { at: january(2) })
  expect book.register.grade("M1") == :b
  book = book.after([measured_on("M1", :module, :a, january(4))], Stamp { at: january(8) })
  expect book.register.grade("M1") == :b
}

test "a support's failure is cleared by a later pass, and not by an earlier one" {
  var book = Logbook { register: full_support() }.after([:remove("M1")], Stamp { at: january(7) })
  for (day, grade, is_failed) in [
    (5, Grade.failed, true),
    (4, Grade.a, true),
    (6, Grade.a, false),
  ] {
    book = book.after([measured_on("SUP", :support, grade, january(day))], Stamp { at: january(8) })
    support = book.register.part("SUP")
    expect is_failed_support(support, book.register.criteria) == is_failed
    expect not support.has_valid_test()
  }
}

test "tests that are entered late, in any order, count as they would have on the day" (seed: Int) {
  var rng = random.new(seed), register = full_support(), on_paper = List<Job>()
  stock(edit register, "X", :power, :a)
  var prompt = Logbook { register }, late = copy prompt
  for minute in 0..20 {
    now = Stamp { at: january(4, 9, minute) }
    serial: Text = ["M1", "M2", "SUP"][rng.below(3)]
    part = copy prompt.register.part(serial)
    if part.kind is :module and rng.chance(0.3) {
      loose = prompt.register.select(it => it.kind == :power and it.place == :stock)[0].serial
      job = Job.replace(prompt.register.parts_in(serial)[5], loose)
      prompt = prompt.after([job], now)
      late = late.after([job], now)
    } else {
      grade = [Grade.a, :b, :c, :failed][rng.below(4)]
      prompt = prompt.after([:record(serial, earning(part.kind, grade))], now)
      on_paper.push(measured_on(serial, part.kind, grade, now.at))
    }
  }

  rng.shuffle(edit on_paper)
  late = late.after(on_paper, Stamp { at: january(8) })
  for serial, expected in prompt.register.parts {
    part = late.register.part(serial)
    expect part.void_count == expected.void_count
    expect part.tests.map(it => (it.measured_at(), it.measured.readings))
      == expected.tests.map(it => (it.measured_at(), it.measured.readings))
  }
}

// Returns the book as it's read from a page that didn't save when assemblies changed.
fn upgraded(book: Logbook) -> Logbook {
  undated = json.encode(book.register).replace(`"changed_at"`, `"skipped"`)
  register = json.decode<Register>(undated)
  expect register.parts.all((_, part) => part.changed_at is none)
  Logbook { register: with_logged_changes(register, book.entries), entries: book.entries }
}

test "an old log says when each assembly last changed" (seed: Int) {
  var rng = random.new(seed), register = full_support()
  stock_module(edit register, "LOOSE", :b)
  for i in 0..18 { stock(edit register, "X{i}", Kind.all[i % 3], :a) }
  var book = upgraded(Logbook { register })
  book = book.after([:build("NEW", ["X0", "X3", "X6", "X9", "X1", "X2"])], stamp)
  for minute in 0..40 {
    job = random_job(edit rng, book.register)

    // The page offers to dismantle only an assembly that has something in it.
    if job is :dismantle(serial, _) and book.register.parts_in(serial).is_empty() { continue }
    book = book.after([job], Stamp { at: january(4, 9, minute) }) catch _ { continue }
  }

  read_back = upgraded(book).register
  for serial, part in book.register.parts {
    expect part.is_gone() or read_back.part(serial) == part
  }
}

test "a reused serial doesn't take a deleted part's changes from an old log" {
  var register = Register()
  stock(edit register, "P", :power, :a)
  jobs: List<Job> = [:add("X", :module, ""), :fit("P", "X", 5), :remove("P"), :delete("X")]
  book = Logbook { register }.after(jobs + [Job.add("X", :support, "")], stamp)
  expect upgraded(book).register.part("X").changed_at is none
}

test "the log says why a dated test doesn't count" {
  var register = full_support()
  give(edit register, :sensor, Measurement { ..breakdown, is_required: false })
  book = Logbook { register }.after(
    [
      :remove("M2"),
      measured_on("SUP", :support, :a, january(5)),
      measured_on("M1-S1", :sensor, :b, january(6)),
      :record("M1-S1", TestResult { readings: [(0, 9), (1, 500)], volts: 90, at: january(5) }),
    ],
    Stamp { at: january(8) },
  )
  expect book.entries[1..].map(entry => entry.text) == [
    "Tested SUP: 5 K, grade A. This test is void, since it was measured before SUP's parts last changed. Because of Temperature rise, it's pending overall.",
    "Tested M1-S1: Leakage current 2.50 µA, operating at 100 V, grade B.",
    "Tested M1-S1: Leakage current 9 µA, Breakdown 500 V, operating at 90 V, failed. A later reading of Leakage current counts instead. Because of Leakage current, it's grade B overall.",
  ]
}

test "a part keeps its identity through any job, and one that reuses its serial has another" (
  seed: Int,
) {
  var rng = random.new(seed), book = Logbook { register: full_support() }
  for _ in 0..30 {
    job = random_job(edit rng, book.register)
    known = book.register.parts.keys().filter_map(it => book.identity(it))
    book = (copy book).after([job], stamp) catch _ { continue }
    for part in known { expect book.still_has(part) == (job != :delete(part.serial)) }
  }

  add = Job.add("REUSED", :module, "")
  book = book.after([add], stamp)
  first = book.identity("REUSED") else panic("it's registered")
  for job in [add, :build("REUSED", [])] {
    expect not (copy book).after([:delete("REUSED"), job], stamp).still_has(first)
  }
}
