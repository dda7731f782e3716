// Reads rows that are pasted from a spreadsheet or a test stand. Each has a serial, and may go on
// to a reading and then, for a sensor, its operating voltage.
import csv
import ./grades { Grade, Reading }
import ./impact { Regrade }
import ./job_rules { are_done }
import ./kinds { Kind }
import ./logbook { Job }
import ./parts { Measurement, Part, Stamp, Volts, is_serial, tidy_serial }
import ./register { Register }
import ./wording

pub data Intake { jobs: List<Job> = [], problems: List<Text> = [] }

// Returns the serials of the parts whose test fails.
pub fn Intake.failures(self, register: Register, kind: Kind) -> List<Text> {
  @jobs.filter_map(job => {
    :record(serial, measured) = job else return none
    if register.criteria.of(kind)[0].limits.grade(measured.readings[0].1) == :failed {
      some(serial)
    } else {
      none
    }
  })
}

// Returns the tested parts whose own grade these jobs' tests would raise. Rows have no dates, so
// only the person who pastes them can tell a retest from an old sheet.
pub fn raises(register: Register, jobs: [Job]) -> List<Regrade> {
  claim every it: Regrade {
    result.has(it)
      == (register.parts.get(it.serial) is some(part)
        and not part.tests.is_empty()
        and it.from == part.own_grade(register.criteria)
        and it.to.rank > it.from.rank
        and has_test(register, jobs, part, it.to))
  }

  jobs.filter_map(job => {
    :record(serial, measured) = job else return none
    part = try register.parts.get(serial)
    (from, to) = (
      part.own_grade(register.criteria),
      register.criteria.of(part.kind)[0].limits.grade(measured.readings[0].1),
    )
    if part.tests.is_empty() or from.meets(to) { none } else { some(Regrade { serial, from, to }) }
  })
}

spec fn has_test(register: Register, jobs: [Job], part: Part, grade: Grade) -> Bool {
  any job in jobs {
    job is :record(serial, measured)
      and serial == part.serial
      and register.criteria.of(part.kind)[0].limits.grade(measured.readings[0].1) == grade
  }
}

// These are the only jobs that rows can ask for.
pub spec fn are_rows(jobs: [Job]) -> Bool {
  every job in jobs { job is :add(_, _, _) | :record(_, _) }
}

// This is the harm, stated without the jobs: no tested part's own grade goes up unless it's named.
pub spec fn raises_only(before: Register, after: Register, named: [Regrade]) -> Bool {
  every serial, was in before.parts {
    if not was.tests.is_empty()
        and after.parts.get(serial) is some(now)
        and now.own_grade(after.criteria).rank > was.own_grade(before.criteria).rank {
      named.has(Regrade {
        serial,
        from: was.own_grade(before.criteria),
        to: now.own_grade(after.criteria),
      })
    }
  }
}

// Rows leave each part with the grade that it had, or with that of one of their tests.
spec fn follows_rows(jobs: [Job], before: Register, after: Register) -> Bool {
  after.criteria == before.criteria and every serial, was in before.parts {
    after.parts.get(serial) is some(now)
      and (now.kind, now.void_count) == (was.kind, was.void_count)
      and now.void_count <= now.tests.size
      and (now.own_grade(after.criteria) == was.own_grade(before.criteria)
        or has_test(before, jobs, was, now.own_grade(after.criteria)))
  }
}

pub proof fn grades_come_from_rows(jobs: [Job], stamp: Stamp, before: Register, after: Register) {
  require are_rows(jobs) and are_done(jobs, stamp, before, after)
  claim follows_rows(jobs, before, after)

  if jobs.size > 0 {
    earlier = jobs[..jobs.size - 1]
    prove every between: Register {
      if are_done(earlier, stamp, before, between) { follows_rows(earlier, before, between) }
    } by {
      grades_come_from_rows(earlier, stamp, before, between)
    }
  }
}

data BadRow { why: Text }

// A new serial is registered, and a known one gets a retest.
pub fn read_rows(register: Register, kind: Kind, batch: Str, text: Str) -> Intake {
  claim are_rows(result.jobs)

  var intake = Intake {}
  var seen = Set<Text>()
  for index, line in text.lines() {
    if line.is_blank() { continue }
    jobs = read_row(register, kind, batch, line, edit seen) catch bad {
      intake.problems.push("Line {index + 1}: {bad.why}")
      continue
    }

    intake.jobs.append(jobs)
  }

  intake
}

fn read_row(
  register: Register,
  kind: Kind,
  batch: Str,
  line: Str,
  edit seen: Set<Text>,
) -> List<Job> {
  cells = cells_of(line)
  serial = tidy_serial(cells.first() else return [])
  if serial == "SERIAL" { return [] }  // This is a row of headings.
  if not is_serial(serial) { fail BadRow { why: wording.refusal(:bad_serial(serial)) } }
  if seen.has(serial) { fail BadRow { why: "{serial} is listed twice." } }
  seen.add(serial)

  tests: List<Job> = if cells.size > 1 {
    [:record(serial, measurement(kind, cells[1..]))]
  } else {
    []
  }

  known = register.parts.get(serial) else return [Job.add(serial, kind, batch)] + tests
  if known.kind != kind { fail BadRow { why: "{serial} is a {known.kind.noun}." } }
  if known.is_gone() { fail BadRow { why: wording.refusal(:gone(serial)) } }
  if tests.is_empty() { fail BadRow { why: wording.refusal(:serial_taken(serial)) } }
  tests
}

// A comma separates cells only if nothing else does, since it may be a decimal mark.
fn cells_of(line: Str) -> List<Text> {
  separator: csv.Separator = if line.has('\t') { '\t' } else if line.has(';') { ';' } else { ',' }
  rows = csv.rows(line, separator) catch _ {
    fail BadRow { why: "A quotation mark is out of place." }
  }

  var cells = (rows.first() else return []).map(cell => Text(cell.trim()))
  while cells.last() == "" { _ = cells.pop() }
  cells
}

fn measurement(kind: Kind, cells: [Text]) -> Measurement {
  if kind != :sensor {
    [reading] = cells else fail BadRow { why: "A {kind.noun} has just one reading." }
    return Measurement { readings: [(0, read_reading(reading))] }
  }

  [reading, voltage] = cells else fail BadRow { why: "A sensor has a current and then a voltage." }
  volts = Volts.of(voltage.to_int() else 0)
    else fail BadRow { why: "“{voltage}” isn't a whole number of volts from 1 to 9999." }
  Measurement { readings: [(0, read_reading(reading))], volts }
}

// Three decimals are refused even if they end in a zero, since 1,200 may mean twelve hundred.
fn read_reading(cell: Str) -> Reading {
  text = cell.replace(",", ".")
  if (text.cut('.').1 else "").size <= 2
      and grades.Figure.read(text) is some(figure)
      and figure >= 0 {
    return figure
  }

  fail BadRow { why: "“{cell}” isn't a reading of 0 or more, with at most two decimals." }
}
