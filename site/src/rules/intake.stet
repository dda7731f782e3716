// Reads rows that are pasted from a spreadsheet or a test stand. Each has a serial, and may go on
// to a reading and then, for a sensor, its operating voltage.
import csv
import ./grades { Reading }
import ./kinds { Kind }
import ./logbook { Job }
import ./parts { Measurement, Volts, is_serial, tidy_serial }
import ./register { Register }
import ./wording

pub data Intake { jobs: List<Job> = [], problems: List<Text> = [] }

// Returns the serials of the parts whose test fails.
pub fn Intake.failures(self, kind: Kind) -> List<Text> {
  @jobs.filter_map(job => {
    :record(serial, measured) = job else return none
    if kind.gauge().limits.grade(measured.reading) == :failed { some(serial) } else { none }
  })
}

data BadRow { why: Text }

// A new serial is registered, and a known one gets a retest.
pub fn read_rows(register: Register, kind: Kind, batch: Str, text: Str) -> Intake {
  var intake = Intake {}
  var seen = Set<Text>()
  for index, line in text.lines() {
    if line.is_blank() { continue }
    jobs = read_row(register, kind, batch, line, edit seen) catch bad {
      intake.problems.push("Line {index + 1}: {bad.why}")
      continue
    }

    intake.jobs.append(jobs)
  }

  intake
}

fn read_row(
  register: Register,
  kind: Kind,
  batch: Str,
  line: Str,
  edit seen: Set<Text>,
) -> List<Job> {
  cells = cells_of(line)
  serial = tidy_serial(cells.first() else return [])
  if serial == "SERIAL" { return [] }  // This is a row of headings.
  if not is_serial(serial) { fail BadRow { why: wording.refusal(:bad_serial(serial)) } }
  if seen.has(serial) { fail BadRow { why: "{serial} is listed twice." } }
  seen.add(serial)

  tests: List<Job> = if cells.size > 1 {
    [:record(serial, measurement(kind, cells[1..]))]
  } else {
    []
  }

  known = register.parts.get(serial) else return [Job.add(serial, kind, batch)] + tests
  if known.kind != kind { fail BadRow { why: "{serial} is a {known.kind.noun}." } }
  if known.is_gone() { fail BadRow { why: wording.refusal(:gone(serial)) } }
  if tests.is_empty() { fail BadRow { why: wording.refusal(:serial_taken(serial)) } }
  tests
}

// A comma separates cells only if nothing else does, since it may be a decimal mark.
fn cells_of(line: Str) -> List<Text> {
  separator: csv.Separator = if line.has('\t') { '\t' } else if line.has(';') { ';' } else { ',' }
  rows = csv.rows(line, separator) catch _ {
    fail BadRow { why: "A quotation mark is out of place." }
  }

  var cells = (rows.first() else return []).map(cell => Text(cell.trim()))
  while cells.last() == "" { _ = cells.pop() }
  cells
}

fn measurement(kind: Kind, cells: [Text]) -> Measurement {
  if kind != :sensor {
    [reading] = cells else fail BadRow { why: "A {kind.noun} has just one reading." }
    return Measurement { reading: read_reading(reading) }
  }

  [reading, voltage] = cells else fail BadRow { why: "A sensor has a current and then a voltage." }
  volts = Volts.of(voltage.to_int() else 0)
    else fail BadRow { why: "“{voltage}” isn't a whole number of volts from 1 to 9999." }
  Measurement { reading: read_reading(reading), volts }
}

// Three decimals are refused even if they end in a zero, since 1,200 may mean twelve hundred.
fn read_reading(cell: Str) -> Reading {
  text = cell.replace(",", ".")
  if (text.cut('.').1 else "").size <= 2
      and grades.Figure.read(text) is some(figure)
      and figure >= 0 {
    return figure
  }

  fail BadRow { why: "“{cell}” isn't a reading of 0 or more, with at most two decimals." }
}
