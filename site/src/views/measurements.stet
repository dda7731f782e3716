// A part's tests, and where a reading falls among the grades.
import fields
import locale
import extra/data_table
import ../rules/grades { Grade, Reading }
import ../rules/kinds { Kind }
import ../rules/parts { Part }
import ../rules/wording
import ./labels { GradeMark }

// Each grade gets a quarter of the scale, however wide its range is.
pub view Scale(kind: Kind, reading: Reading?) {
  live limits = kind.gauge().limits

  <div class="scale">
    <span data-grade="a">"A ≤ {wording.figure(@limits.a)}"</span>
    <span data-grade="b">"B ≤ {wording.figure(@limits.b)}"</span>
    <span data-grade="c">"C ≤ {wording.figure(@limits.c)}"</span>
    <span data-grade="failed">"Failed"</span>
    if reading is some(value) {
      <i class="needle" style.left="{percent_along(kind, value)}%"></i>
    }
  </div>
}

fn percent_along(kind: Kind, reading: Reading) -> Int {
  limits = kind.gauge().limits
  edges = [0, limits.a.units, limits.b.units, limits.c.units, limits.c.units * 2]
  for band in 0..4 {
    (low, high) = (edges[band], edges[band + 1])
    if reading.units <= high {
      return 25 * band + (25 * (reading.units - low)).ceil_div(high - low)
    }
  }

  100
}

expect percent_along(:power, 15) == 38 and percent_along(:power, 35) == 75
expect percent_along(:power, 0) == 0 and percent_along(:power, 9000) == 100

data TestRow { number: Int, grade: Grade, is_void: Bool, result: Text, note: Text, at: Moment }

TestRow is fields.Fields

const columns = [
  data_table.column("result", "Result", sortable: false, cell_class: "wrap"),
  data_table.column("number", "Date"),
]

fn rows_of(part: Part) -> List<TestRow> {
  List.filled_by(part.tests.size, number => {
    test = part.tests[number]
    TestRow {
      number,
      grade: part.kind.gauge().limits.grade(test.measured.reading),
      is_void: number < part.void_count,
      result: wording.measurement(part.kind, test.measured),
      note: test.measured.note,
      at: test.stamp.at,
    }
  })
}

pub view Tests(part: Part) {
  live table = data_table.table(
    rows_of(part),
    row => "{row.number}",
    columns,
    default_sort: "-number",
    is_paged: false,
  )
  live latest = if part.own_grade() == :pending {
    none
  } else {
    part.tests.last()?.measured.reading
  }

  <h2>"{part.kind.gauge().name} ({part.kind.gauge().unit})"</h2>
  <Scale kind={part.kind} reading={@latest}/>
  <data_table.Table table={@table} label="Tests" empty="It hasn't been tested yet." cards={false}>
    view cell(row, field) {
      match field {
        "result" => <Result row={row}/>
        else => "{locale.moment_date(row.at)}"
      }
    }
  </data_table.Table>
}

view Result(row: TestRow) {
  <div class="result">
    if row.is_void {
      <span class="badge">"Void"</span>
      <del>" {row.result}"</del>
    } else {
      <GradeMark grade={row.grade}/>
      " {row.result}"
    }
    if not row.note.is_empty() { <small class="muted">" {row.note}"</small> }
  </div>
}
