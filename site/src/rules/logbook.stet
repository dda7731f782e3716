// The jobs that people do at the bench. Each is done whole or not at all, and is written in the
// log.
import json { Json }
import ./criteria { Measurement }
import ./entries { Entry, Verb }
import ./grading { deciders, own_grade, own_grade_follows_tests }
import ./job_rules { are_done, is_built, is_done, is_fair, is_ready, is_replaced, logs }
import ./kinds { Kind }
import ./old_books { with_logged_changes }
import ./parts { Part, Stamp, Test }
import ./register { Refusal, Register, earns, grade_follows_contents, is_inside }
import ./revising { Revision }
import ./salvage
import ./test_results { TestResult }
import ./wording

pub type Job =
  | add(serial: Text, kind: Kind, batch: Text)
  | record(serial: Text, measured: TestResult)
  | build(serial: Text, parts: List<Text>)
  | fit(serial: Text, assembly: Text, slot: Size)
  | replace(serial: Text, replacement: Text)
  | remove(serial: Text)
  | dismantle(serial: Text, opened: List<Text>)
  | scrap(serial: Text)
  | delete(serial: Text)
  | revise(Revision)

pub type Logbook {
  pub readonly register: Register = Register(),
  pub readonly entries: List<Entry> = [],
}

pub fn Logbook.new() -> Logbook { Logbook {} }

// Returns the book as it is after the jobs. If one is refused there's no result, so a caller can't
// be left with a job that's half done.
pub fn Logbook.after(take self, jobs: [Job], stamp: Stamp) -> Logbook {
  claim if succeeds { are_done(jobs, stamp, old @register, result.register) }

  claim if jobs is [job] and is_fair(job, stamp, old @register) { succeeds }

  // Each job adds one entry to the log, and the earlier entries stay as they are.
  claim if succeeds { logs(jobs, stamp, old @entries, result.entries) }

  for at, job in jobs {
    invariant are_done(jobs[..at], stamp, old @register, @register)

    // The jobs so far have their entries too.
    invariant logs(jobs[..at], stamp, old @entries, @entries)

    serials = concerned(@register, job)
    tested = serials.filter(it => @register.has_valid_test(it))
    var text = perform(edit @register, job, stamp)
    voided = tested.filter(
      it => @register.parts.get(it) is some(part)
        and not part.is_gone()
        and not part.has_valid_test()
    )
    if not voided.is_empty() { text += " This voided the tests of {wording.list(voided)}." }
    criteria_of: Kind? = if job is :revise(revision) { revision.kind } else { none }
    measured_at = if job is :record(_, measured) { measured.at } else { none }
    @entries.push(Entry { stamp, text, serials, criteria_of, measured_at })
  }

  self
}

pub fn Logbook.history(self, serial: Str) -> List<Entry> {
  @entries.filter(entry => entry.serials.has(serial)).reversed()
}

// Tells a part from any other that has had its serial. `entry` is the position in the log of the
// one that registered or built it, with its stamp, since a whole log can be swapped for another.
pub data Identity { serial: Text, kind: Kind, entry: (Size, Stamp)? }

pub fn Logbook.identity(self, serial: Str) -> Identity? {
  kind = (try @register.parts.get(serial)).kind
  position = @entries.find_last_where(
    entry => entry.serials.first() == serial and entry.verb() is some(:registered | :built)
  )
  Identity { serial, kind, entry: position.map(at => (at, @entries[at].stamp)) }
}

pub fn Logbook.still_has(self, part: Identity) -> Bool { @identity(part.serial) == part }

fn concerned(register: Register, job: Job) -> List<Text> {
  match job {
    :add(serial, _, _) | :record(serial, _) | :scrap(serial) | :delete(serial) => [serial]
    :build(serial, parts) => [serial] + parts
    :fit(serial, assembly, _) => [serial, assembly] + register.assemblies_around(assembly)
    :replace(serial, replacement) => [serial, replacement] + register.assemblies_around(serial)
    :remove(serial) => [serial] + register.assemblies_around(serial)
    :dismantle(serial, opened) => [serial]
      + register.assemblies_around(serial)
      + ([serial] + opened).flat_map(it => register.parts_in(it))
    :revise(revision) => revision.preview.serials()
  }
}

// Does a job, and returns the log's sentence for it. `Logbook.identity` and old_books.stet read the
// first word back, so a job that has a Verb has to begin with it, and no other job may.
fn perform(edit register: Register, job: Job, stamp: Stamp) -> Text {
  claim if is_fair(job, stamp, old register) { succeeds }
  claim if succeeds { is_done(job, stamp, old register, register) }

  match job {
    :add(serial, kind, batch) => {
      register.add(serial, kind, batch)
      "{Verb.registered.word} {kind.noun} {serial}."
    }
    :record(serial, measured) => {
      caveat = wording.caveat(register.criteria, register.part(serial), measured)
      register.record(serial, Test { measured, stamp })
      test_report(register, register.part(serial), measured, caveat)
    }
    :build(serial, parts) => {
      build(edit register, serial, parts, stamp)
      "{Verb.built.word} {serial} from {wording.list(parts)}."
    }
    :fit(serial, assembly, slot) => {
      register.fit(serial, assembly, slot, stamp.at)
      "{Verb.fitted.word} {serial} in {wording.place(register, register.part(serial))}."
    }
    :replace(serial, replacement) => {
      assembly = swap(edit register, serial, replacement, stamp)
      "{Verb.replaced.word} {serial} with {replacement} in {assembly}. {fate(register, serial)}"
    }
    :remove(serial) => {
      from = wording.place(register, register.part(serial))
      register.remove(serial, stamp.at)
      "{Verb.removed.word} {serial} from {from}. {fate(register, serial)}"
    }
    :dismantle(serial, opened) => {
      saved = salvage.dismantle(edit register, serial, stamp.at, opened)
      "{Verb.dismantled.word} {wording.list([serial] + opened)}: {saved.reusable.size} back in stock, {saved.lost.size} lost with the glue."
    }
    :scrap(serial) => {
      register.scrap(serial)
      "Scrapped {serial}."
    }
    :delete(serial) => {
      register.delete(serial)
      "{Verb.deleted.word} the record of {serial}."
    }
    :revise(revision) => {
      revising.apply(edit register, revision)
      revision.report()
    }
  }
}

fn build(edit register: Register, serial: Text, parts: List<Text>, stamp: Stamp) {
  claim if is_fair(:build(serial, parts), stamp, old register) { succeeds }
  claim if succeeds {
    is_built(old register.parts, register.parts, serial, parts, stamp.at)
  }

  register.add(serial, :module)
  for slot, part in parts {
    invariant is_built(old register.parts, register.parts, serial, parts[..slot], stamp.at)
    invariant every later in slot..6 { register.parts[serial].slots[later] is none }
    invariant every it, was in old register.parts {
      register.parts.get(it)?.void_count == was.void_count
    }

    prove if is_fair(:build(serial, parts), stamp, old register) {
      is_ready(register, part, Kind.module.takes(slot))
    } by {
      prove not parts[..slot].has(part)
      prove register.parts[part].slots.is_empty() and (old register).parts[part].slots.is_empty()
      own_grade_follows_tests((old register).parts[part], register.parts[part], register.criteria)
      prove every it: Text { not is_inside(register.parts, it, part) }
    }

    register.fit(part, serial, slot, stamp.at)
  }
}

// Returns the assembly that the replacement is now in.
fn swap(edit register: Register, serial: Text, replacement: Text, stamp: Stamp) -> Text {
  claim if is_fair(:replace(serial, replacement), stamp, old register) { succeeds }
  claim if succeeds {
    is_replaced(old register.parts, register.parts, serial, replacement, stamp.at)
  }

  :fitted(assembly, slot) = copy register.part(serial).place else fail Refusal.not_fitted(serial)
  register.remove(serial, stamp.at)
  prove if is_fair(:replace(serial, replacement), stamp, old register) {
    earns(register, replacement, :c)
  } by {
    prove (old register).parts[assembly].kind.depth
      == (old register).parts[replacement].kind.depth + 1
    prove every _, part in (old register).parts {
      if part.place is :fitted(parent, _) {
        (old register).parts[parent].kind.depth == part.kind.depth + 1
      }
    }

    // The replacement has fewer layers than the assembly, so it can't contain it.
    prove assembly != replacement and not is_inside(old register.parts, assembly, replacement)
    grade_follows_contents(old register, register, replacement)
  }

  prove register.parts[assembly].slots[slot] is none
  register.fit(replacement, assembly, slot, stamp.at)
  assembly
}

fn test_report(register: Register, part: Part, measured: TestResult, caveat: Text?) -> Text {
  measurements = register.criteria.of(part.kind)
  earned = measured.grade(measurements)
  var report =
    "Tested {part.serial}: {wording.test_result(measurements, measured)}, {wording.grade(earned)}."
  if caveat is some(text) { report += " {text}" }
  overall = register.grade(part.serial)
  if overall == earned { return report }
  cause: Text = if overall == own_grade(part, register.criteria) {
    wording.names(deciders(part, register.criteria))
  } else {
    "its parts"
  }

  "{report} Because of {cause}, it's {wording.grade(overall)} overall."
}

fn fate(register: Register, serial: Str) -> Text {
  if register.part(serial).is_gone() {
    "{serial} was lost with the glue."
  } else {
    "{serial} went back to stock."
  }
}

pub Logbook is Json {
  version = 2
  fn upgrade(take old: LogbookV1) -> Logbook {
    Logbook { register: with_logged_changes(old.register, old.entries), entries: old.entries }
  }
}

// This has the same fields, but its assemblies don't say when they last changed.
data LogbookV1 { register: Register = Register(), entries: List<Entry> = [] }
pub LogbookV1 is Json
