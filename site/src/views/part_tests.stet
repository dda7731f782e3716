// A part's tests, and where a reading falls among the grades.
import fields
import locale
import extra/data_table
import ../rules/criteria { Measurement }
import ../rules/grades { Grade, Limits, Reading }
import ../rules/grading { grade_by, lacks }
import ../rules/parts { Part }
import ../rules/wording
import ../workshop
import ./labels { GradeMark }

// Each grade gets a quarter of the scale, however wide its range is.
pub view Scale(limits: Limits, reading: Reading?) {
  live sign = if limits.better is :lower { "≤" } else { "≥" }

  <div class="scale">
    <span data-grade="a">"A {@sign} {wording.figure(limits.a)}"</span>
    <span data-grade="b">"B {@sign} {wording.figure(limits.b)}"</span>
    <span data-grade="c">"C {@sign} {wording.figure(limits.c)}"</span>
    <span data-grade="failed">"Failed"</span>
    if reading is some(value) {
      <i class="needle" style.left="{percent_along(limits, value)}%"></i>
    }
  </div>
}

// The scale runs from the best readings to the worst. One end is 0, and the other is twice the
// largest limit.
fn percent_along(limits: Limits, reading: Reading) -> Int {
  (a, b, c) = (F64(limits.a.units), F64(limits.b.units), F64(limits.c.units))
  edges = if limits.better is :lower { [0.0, a, b, c, c * 2.0] } else { [a * 2.0, a, b, c, 0.0] }
  band = [Grade.a, :b, :c].find(limits.grade(reading)) else 3
  (best, worst) = (edges[band], edges[band + 1])
  along = if best == worst { 25.0 } else { 25.0 * (F64(reading.units) - best) / (worst - best) }
  25 * band + along.ceil().to_int_clamped(0, 25)
}

test "the needle is in the band of the reading's grade" {
  ripple = Limits { a: 10, b: 20, c: 35 }
  expect percent_along(ripple, 15) == 38 and percent_along(ripple, 35) == 75
  expect percent_along(ripple, 0) == 0 and percent_along(ripple, 9000) == 100
  breakdown = Limits { better: :higher, a: 500, b: 450, c: 400 }
  expect percent_along(breakdown, 475) == 38 and percent_along(breakdown, 400) == 75
  expect percent_along(breakdown, 9000) == 0 and percent_along(breakdown, 0) == 100
  expect percent_along(Limits { a: 0, b: 1, c: 90_000_000_000_000_000 }, 0) == 25
}

data TestRow { number: Int, grade: Grade, is_void: Bool, result: Text, note: Text, at: Moment }

TestRow is fields.Fields

const columns = [
  data_table.column("result", "Result", sortable: false, cell_class: "wrap"),
  data_table.column("number", "Measured"),
]

fn rows_of(part: Part, measurements: [Measurement]) -> List<TestRow> {
  List.filled_by(part.tests.size, number => {
    test = part.tests[number]
    TestRow {
      number,
      grade: test.measured.grade(measurements),
      is_void: number < part.void_count,
      result: wording.test_result(measurements, test.measured),
      note: test.measured.note,
      at: test.measured_at(),
    }
  })
}

pub view Tests(part: Part) {
  live measurements = workshop.criteria.of(part.kind)
  live table = data_table.table(
    rows_of(part, @measurements),
    row => "{row.number}",
    columns,
    default_sort: "-number",
    is_paged: false,
  )

  for measurement in @measurements { <Standing part={part} measurement={measurement}/> }
  <data_table.Table table={@table} label="Tests" empty="It hasn't been tested yet." cards={false}>
    view cell(row, field) {
      match field {
        "result" => <Result row={row}/>
        else => "{locale.date_time(row.at)}"
      }
    }
  </data_table.Table>
}

view Standing(part: Part, measurement: Measurement) {
  live reading = part.valid_reading(measurement)

  <div class="standing">
    <header>
      <h2>{wording.heading(measurement)}</h2>
      if @reading is some(value) {
        <span>
          " "
          <GradeMark grade={grade_by(part, measurement)}/>
          " {wording.quantity(measurement, value)}"
        </span>
      } else if lacks(part, measurement) {
        <span class="badge warning">" Missing"</span>
      } else {
        <span class="muted">" Optional, with no valid reading"</span>
      }
    </header>
    <Scale limits={measurement.limits} reading={@reading}/>
  </div>
}

view Result(row: TestRow) {
  <div class="result">
    if row.is_void {
      <span class="badge">"Void"</span>
      <del class="readings">" {row.result}"</del>
    } else {
      <GradeMark grade={row.grade}/>
      <span class="readings">" {row.result}"</span>
    }
    if not row.note.is_empty() { <small class="muted">" {row.note}"</small> }
  </div>
}
