// Everything that has been done, with the latest first.
import fields
import locale
import extra/data_table { DataTable }
import ../workshop
import ./labels { entry_text }
import ./layout { Layout }

data Row { number: Int, at: Moment, serial: Text, is_criteria: Bool, text: Text, technician: Text }
Row is fields.Fields

// The dates sort by the order of the entries, which holds even if a computer's clock was wrong.
const columns = [
  data_table.column("serial", "Part"),
  data_table.column("text", "What was done", sortable: false, cell_class: "wrap"),
  data_table.column("technician", "By", filter: true),
  data_table.column("number", "When", also_shows: ["at"]),
]

view LogScreen() at "/log" in Layout {
  live rows = List.filled_by(workshop.book.entries.size, number => {
    entry = workshop.book.entries[number]
    Row {
      number,
      at: entry.stamp.at,
      serial: if entry.criteria_of is none { entry.serials.first() else "" } else { "Criteria" },
      is_criteria: entry.criteria_of is not none,
      text: entry_text(entry),
      technician: entry.stamp.by,
    }
  })

  live table = data_table.table(@rows, row => "{row.number}", columns, default_sort: "-number")

  <title>"Log · Build Register"</title>
  <header><h1>"Log"</h1></header>
  <DataTable table={@table} label="Log" empty="Nothing has been done yet.">
    view cell(row, field) {
      match field {
        "serial" if row.is_criteria => <a class="row-link" href="/criteria">{row.serial}</a>
        "serial" => <a class="row-link" href="/parts/{row.serial}">{row.serial}</a>
        "number" => "{locale.date_time(row.at)}"
        else => "{@table.cell_text(row, field)}"
      }
    }
  </DataTable>
}
