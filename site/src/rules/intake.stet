// Reads rows that are pasted from a spreadsheet or a test stand. Each has a serial, and may go on
// to a cell for each measurement and then, for a sensor, its operating voltage.
import csv
import ./criteria { Measurement }
import ./grades { Grade, Reading }
import ./grading { grade_by }
import ./job_rules { are_done }
import ./kinds { Kind }
import ./logbook { Job }
import ./parts { Part, Stamp, Test }
import ./register { Register }
import ./serials { is_serial, tidy_serial }
import ./test_results { TestResult, Volts, readings_of }
import ./wording

pub data Intake { jobs: List<Job> = [], problems: List<Text> = [] }

// Returns the serials of the parts whose test has a reading that fails.
pub fn Intake.failures(self, measurements: [Measurement]) -> List<Text> {
  @jobs.filter_map(job => {
    :record(serial, measured) = job else return none
    if measured.grade(measurements) == :failed { some(serial) } else { none }
  })
}

// A row would raise the grade of one of a part's measurements.
pub data Raise { serial: Text, measurement: Measurement, from: Grade, to: Grade }

// Returns what these jobs' tests would raise, of the measurements that have been taken before. Rows
// have no dates, so only the person who pastes them can tell a retest from an old sheet.
pub fn raises(register: Register, jobs: [Job]) -> List<Raise> {
  claim every it: Raise {
    result.has(it)
      == (register.parts.get(it.serial) is some(part)
        and is_raise(register, part, it)
        and has_test(jobs, it.serial, it.measurement, it.to))
  }

  jobs.flat_map(job => raises_of(register, job))
}

fn raises_of(register: Register, job: Job) -> List<Raise> {
  claim every it: Raise {
    result.has(it)
      == (register.parts.get(it.serial) is some(part)
        and is_raise(register, part, it)
        and is_test(job, it.serial, it.measurement, it.to))
  }

  :record(serial, measured) = job else return []
  part = register.parts.get(serial) else return []
  var found = List<Raise>()
  measurements = register.criteria.of(part.kind)
  for at, measurement in measurements {
    invariant every it: Raise {
      found.has(it)
        == (measurements[..at].has(it.measurement)
          and is_raise(register, part, it)
          and is_test(job, it.serial, it.measurement, it.to))
    }

    reading = measured.reading_of(measurement) else continue
    (from, to) = (grade_by(part, measurement), measurement.limits.grade(reading))
    if part.last_reading(measurement) is none or from.meets(to) { continue }
    found.push(Raise { serial, measurement, from, to })
  }

  found
}

spec fn is_raise(register: Register, part: Part, raise: Raise) -> Bool {
  register.criteria.of(part.kind).has(raise.measurement)
    and part.last_reading(raise.measurement) is not none
    and raise.from == grade_by(part, raise.measurement)
    and raise.to.rank > raise.from.rank
}

spec fn has_test(jobs: [Job], serial: Text, measurement: Measurement, grade: Grade) -> Bool {
  any job in jobs { is_test(job, serial, measurement, grade) }
}

spec fn is_test(job: Job, serial: Text, measurement: Measurement, grade: Grade) -> Bool {
  job is :record(tested, measured)
    and tested == serial
    and measured.reading_of(measurement) is some(reading)
    and measurement.limits.grade(reading) == grade
}

// These are the only jobs that rows can ask for.
pub spec fn are_rows(jobs: [Job]) -> Bool {
  every job in jobs {
    job is :add(_, _, _) or (job is :record(_, measured) and measured.at is none)
  }
}

// This is the harm, stated without the jobs: of the measurements that a part has had, none gets a
// better grade unless it's named.
pub spec fn raises_only(before: Register, after: Register, named: [Raise]) -> Bool {
  every serial, was in before.parts {
    every measurement in before.criteria.of(was.kind) {
      if was.last_reading(measurement) is not none
          and after.parts.get(serial) is some(now)
          and grade_by(now, measurement).rank > grade_by(was, measurement).rank {
        named.has(Raise {
          serial,
          measurement,
          from: grade_by(was, measurement),
          to: grade_by(now, measurement),
        })
      }
    }
  }
}

// Rows leave each measurement with the grade that it had, or with that of one of their readings.
spec fn follows_rows(jobs: [Job], before: Register, after: Register) -> Bool {
  every serial, was in before.parts {
    after.parts.get(serial) is some(now) and every measurement: Measurement {
      grade_by(now, measurement) == grade_by(was, measurement)
        or has_test(jobs, serial, measurement, grade_by(now, measurement))
    }
  }
}

pub proof fn grades_come_from_rows(jobs: [Job], stamp: Stamp, before: Register, after: Register) {
  require are_rows(jobs) and are_done(jobs, stamp, before, after)
  claim follows_rows(jobs, before, after)

  if jobs.size > 0 {
    earlier = jobs[..jobs.size - 1]
    prove every between: Register {
      if are_done(earlier, stamp, before, between) { follows_rows(earlier, before, between) }
    } by {
      grades_come_from_rows(earlier, stamp, before, between)
    }

    if jobs[jobs.size - 1] is :record(serial, measured) {
      prove every between: Register {
        if between.parts.get(serial) is some(was)
            and after.parts.get(serial) is some(now)
            and now.tests == was.tests + [Test { measured, stamp }]
            and now.void_count == was.void_count {
          every measurement: Measurement {
            grade_by(now, measurement) == grade_by(was, measurement)
              or is_test(jobs[jobs.size - 1], serial, measurement, grade_by(now, measurement))
          }
        }
      }
    }
  }
}

pub proof fn listed_raises_are_all(jobs: [Job], before: Register, after: Register, named: [Raise]) {
  require follows_rows(jobs, before, after)
  require every it in raises(before, jobs) { named.has(it) }
  claim raises_only(before, after, named)
}

data BadRow { why: Text }

// A new serial is registered, and a known one gets a retest.
pub fn read_rows(register: Register, kind: Kind, batch: Str, text: Str) -> Intake {
  claim are_rows(result.jobs)

  var intake = Intake {}
  var seen = Set<Text>()
  for index, line in text.lines() {
    if line.is_blank() { continue }
    jobs = read_row(register, kind, batch, line, edit seen) catch bad {
      intake.problems.push("Line {index + 1}: {bad.why}")
      continue
    }

    intake.jobs.append(jobs)
  }

  intake
}

fn read_row(
  register: Register,
  kind: Kind,
  batch: Str,
  line: Str,
  edit seen: Set<Text>,
) -> List<Job> {
  cells = cells_of(line)
  serial = tidy_serial(cells.first() else return [])
  if serial == "SERIAL" {
    check_headings(columns(kind, register.criteria.of(kind)), cells)
    return []
  }

  if not is_serial(serial) { fail BadRow { why: wording.refusal(:bad_serial(serial)) } }
  if seen.has(serial) { fail BadRow { why: "{serial} is listed twice." } }
  seen.add(serial)

  tests: List<Job> = if cells.size > 1 {
    [:record(serial, read_result(kind, register.criteria.of(kind), cells[1..]))]
  } else {
    []
  }

  known = register.parts.get(serial) else return [Job.add(serial, kind, batch)] + tests
  if known.kind != kind { fail BadRow { why: "{serial} is a {known.kind.noun}." } }
  if known.is_gone() { fail BadRow { why: wording.refusal(:gone(serial)) } }
  if tests.is_empty() { fail BadRow { why: wording.refusal(:serial_taken(serial)) } }
  tests
}

// A comma separates cells only if nothing else does, since it may be a decimal mark.
fn cells_of(line: Str) -> List<Text> {
  separator: csv.Separator = if line.has('\t') { '\t' } else if line.has(';') { ';' } else { ',' }
  rows = csv.rows(line, separator) catch _ {
    fail BadRow { why: "A quotation mark is out of place." }
  }

  var cells = (rows.first() else return []).map(cell => Text(cell.trim()))
  while cells.last() == "" { _ = cells.pop() }
  cells
}

// `heading` is the name, with any unit in brackets.
pub data Column { name: Text, heading: Text }

// Returns what each of a row's cells holds.
pub fn columns(kind: Kind, measurements: [Measurement]) -> List<Column> {
  var found: List<Column> = [Column { name: "Serial", heading: "Serial" }]
  found += measurements.map(measurement => Column {
    name: measurement.name,
    heading: wording.heading(measurement),
  })

  if kind is :sensor {
    found.push(Column { name: "Operating voltage", heading: "Operating voltage (V)" })
  }

  found
}

// Cells are read by their position, so a sheet that names its columns otherwise is refused.
fn check_headings(expected: [Column], cells: [Text]) {
  for at, cell in cells {
    found: Text = if cell.is_empty() { "a blank" } else { "“{cell}”" }
    column = expected.get(at)
      else fail BadRow { why: "The headings have {found} where nothing belongs." }
    if not (cell.equals_no_case_ascii(column.heading) or cell.equals_no_case_ascii(column.name)) {
      fail BadRow { why: "The headings have {found} where “{column.heading}” belongs." }
    }
  }
}

// `cells` are those after the serial, without any trailing blanks.
fn read_result(kind: Kind, measurements: [Measurement], cells: [Text]) -> TestResult {
  width = measurements.size + Int(kind is :sensor)
  if cells.size > width {
    fail BadRow { why: "A {kind.noun}'s row has at most {width + 1} cells." }
  }

  volts: Volts? = if kind is :sensor {
    voltage = cells.get(measurements.size)
      else fail BadRow { why: "A sensor's test needs its operating voltage, in cell {width + 1}." }
    Volts.of(voltage.to_int() else 0)
      else fail BadRow { why: "“{voltage}” isn't a whole number of volts from 1 to 9999." }
  } else {
    none
  }

  readings = readings_of(
    measurements,
    cells[..min(cells.size, measurements.size)].map(cell => read_cell(cell)),
  ) else fail BadRow { why: "A test needs at least one reading." }
  TestResult { readings, volts }
}

fn read_cell(cell: Str) -> Reading? {
  if cell.is_empty() { return none }
  grades.read_reading(cell)
    else fail BadRow { why: "“{cell}” isn't a reading of 0 or more, with at most two decimals." }
}
