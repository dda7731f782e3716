// The table of every part.
import fields
import icons { Icon }
import extra/data_table { DataTable, FilterOption, Query }
import ../rules/grades { Grade }
import ../rules/kinds { Kind }
import ../rules/parts { Part }
import ../rules/planning
import ../rules/register { Register }
import ../rules/wording
import ../workshop
import ./intake_dialogs { AddDialog, PasteDialog }
import ./labels { GradeMark }
import ./layout { Layout }

data Row {
  serial: Text,
  kind: Kind,
  grade: Grade,
  test: Text,
  volts: Int?,
  voltage_range: Text,
  batch: Text,  // This is spelled the same for the whole batch, so that the filter has it once.
  typed_batch: Text,
  state: Text,
  place: Text,
}

Row is fields.Fields

const columns = [
  data_table.column("serial", "Serial"),
  data_table.column("kind", "Kind", options: Kind.all.map(it => FilterOption {
    value: it.name,
    label: it.label,
  })),
  data_table.column(
    "grade",
    "Grade",
    options: Grade.all.reversed().map(it => FilterOption { value: it.name, label: it.label }),
    cell_class: "card-top",
  ),
  data_table.column("test", "Latest readings", sortable: false, cell_class: "wrap"),
  data_table.column("volts", "Voltage", cell_class: "wide-only"),
  data_table.column("batch", "Batch", filter: true, cell_class: "wide-only"),
  data_table.column("state", "Where", filter: true, also_shows: ["place"]),
]

fn rows_of(register: Register) -> List<Row> {
  var spellings = Map<Text, Text>()
  register.parts.map(
    (_, part) => row_of(register, part, spellings.get_or_insert(part.batch_key(), part.batch))
  )
}

fn row_of(register: Register, part: Part, batch: Str) -> Row {
  voltages = register.voltages([part.serial] + register.parts_in(part.serial))
  Row {
    serial: part.serial,
    kind: part.kind,
    grade: register.grade(part.serial),
    test: wording.latest_test(register.criteria, part),
    volts: voltages.min(),
    voltage_range: if voltages.is_empty() { "" } else { wording.voltage_range(voltages) },
    batch,
    typed_batch: part.batch,
    state: match part.place {
      :stock => if part.kind is :support { "Fitted" } else { "In stock" }
      :fitted(_, _) => "Fitted"
      :lost(_) | :scrapped => "Written off"
    },
    place: wording.place(register, part),
  }
}

view Inventory(
  edit search: Text = "",
  edit filter: Text = "",
  edit sort: Text = "",
  edit page: Int = 1,
  edit page_size: Int = 25,
) at "/parts" in Layout {
  var is_adding = false
  var is_pasting = false
  live rows = rows_of(workshop.register)
  live query = Query {
    search: @search,
    filter: @filter,
    sort: @sort,
    page: @page,
    page_size: @page_size,
  }

  live table = data_table.table(
    @rows,
    row => row.serial,
    columns,
    @query,
    default_sort: "serial",
    on.query: (@search, @filter, @sort, @page, @page_size) = value.parts(),
  )

  <title>"Parts · Build Register"</title>
  <header>
    <h1>"Parts"</h1>
    <div class="row">
      <button on.click={@is_pasting = true}>
        <Icon name={icons.clipboard_paste}/>"Paste rows"
      </button>
      <button class="primary" on.click={@is_adding = true}>
        <Icon name={icons.plus}/>"Register a part"
      </button>
    </div>
  </header>
  <Stock/>
  <DataTable table={@table} label="Parts" empty="No parts have been registered yet.">
    view cell(row, field) {
      match field {
        "serial" => <a class="row-link" href="/parts/{row.serial}">{row.serial}</a>
        "grade" => <GradeMark grade={row.grade}/>
        "volts" => "{row.voltage_range}"
        "batch" => "{row.typed_batch}"
        "state" => "{row.place}"
        else => "{@table.cell_text(row, field)}"
      }
    }
  </DataTable>
  if @is_adding { <AddDialog on.close={@is_adding = false}/> }
  if @is_pasting { <PasteDialog on.close={@is_pasting = false}/> }
}

view Stock() {
  <dl class="stats">
    for kind in [Kind.sensor, :readout, :power, :module] {
      stocked = planning.in_stock(workshop.register, kind)
      <div>
        <dt>"Usable {kind.noun}s"</dt>
        <dd>{stocked.count(part => workshop.register.grade(part.serial).is_pass())}</dd>
        <dd>"of {stocked.size} in stock"</dd>
      </div>
    }
  </dl>
}
