// Registering one part, or a whole delivery at once.
import router
import ../rules/criteria { Criteria, Measurement }
import ../rules/intake { Raise }
import ../rules/kinds { Kind }
import ../rules/serials { tidy_serial }
import ../rules/wording
import ../workshop
import ./job_dialog { JobDialog }
import ./scanning { select_text }

const most_problems_shown = 5

// These outlast the dialogs, since the next part is usually from the same delivery.
var kind = Kind.sensor
var batch = ""

view KindAndBatch() {
  <div class="fields">
    <label>
      "Kind of part"
      <select value={edit @kind}>
        for choice in Kind.all { <option value={choice.name}>{choice.label}</option> }
      </select>
    </label>
    <label>"From batch" <input placeholder="Optional" value={edit @batch}/></label>
  </div>
}

pub view AddDialog(on.close) {
  var typed = ""
  live suggested = workshop.register.next_serial(@kind)
  live serial = if @typed.is_blank() { @suggested } else { tidy_serial(@typed) }

  <JobDialog
    title="Register a part"
    accept="Register {@serial}"
    jobs={[:add(@serial, @kind, @batch.trim())]}
    premises={[]}
    confirms_on_enter={true}
    on.close={on.close()}
    on.done={if value is [:add(added, _, _)] { router.push("/parts/{added}") }}
  >
    <KindAndBatch/>
    <label>
      "Its serial"
      <input
        id="new-serial"
        aria-label="Its serial"
        autofocus
        placeholder={@suggested}
        value={edit @typed}
        on.keydown.enter={select_text("new-serial")}
      />
      <small>"Scan or type it, or leave this blank for the next number."</small>
    </label>
  </JobDialog>
}

pub view PasteDialog(on.close) {
  var text = ""
  var at_first: Criteria = workshop.criteria
  live measurements = workshop.criteria.of(@kind)
  live found = intake.read_rows(workshop.register, @kind, @batch.trim(), @text)
  live new_count = @found.jobs.count(job => job is :add(_, _, _))
  live test_count = @found.jobs.size - @new_count
  live failed = @found.failures(@measurements)
  live affected =
    Set.of(@failed.flat_map(it => workshop.register.assemblies_around(it))).into_list()
  live raises = intake.raises(workshop.register, @found.jobs)
  var agreed = List<Raise>()
  live is_agreed = @agreed == @raises

  task clear_tick {
    restart on @raises

    @agreed = []
  }

  <JobDialog
    title="Paste parts and tests"
    accept="Record them"
    jobs={if @found.problems.is_empty() and @is_agreed { @found.jobs } else { [] }}
    premises={[:same_criteria(@kind, @at_first.of(@kind)), :only_raises(@agreed)]}
    confirms_on_enter={true}
    on.close={on.close()}
  >
    <KindAndBatch/>
    <ol class="row columns-named" aria-label="Columns">
      for i, column in intake.columns(@kind, @measurements) key i {
        <li class="token">{column.heading}</li>
      }
    </ol>
    <label>
      "Rows"
      <textarea
        aria-label="Rows"
        autofocus
        spellcheck={false}
        placeholder={sample_row(@kind, @measurements)}
        value={edit @text}
      ></textarea>
      <small>
        "Each row has the columns above, in order. A blank reading wasn't measured, and a part that hasn't been tested needs only its serial. A serial that's already registered gets a retest."
      </small>
    </label>
    if @found.problems.is_empty() {
      <p role="status">
        "{@new_count.with_noun("new part", "new parts")} and {@test_count.with_noun("test", "tests")}, of which {@failed.size} failed."
      </p>
      if not @affected.is_empty() {
        <p class="alert danger">"This also fails {wording.list(@affected)}."</p>
      }
      if not @raises.is_empty() {
        <Raises
          raises={@raises}
          is_agreed={@is_agreed}
          on.agree={@agreed = if value { @raises } else { [] }}
        />
      }
    } else {
      <ul class="danger problems" role="status">
        for i, problem in @found.problems if i < most_problems_shown key i { <li>{problem}</li> }
      </ul>
    }
  </JobDialog>
}

view Raises(raises: [Raise], is_agreed: Bool, on.agree: Bool) {
  <div class="alert warning raises">
    <p>"These grades would go up. If this is an old sheet, it would undo later results."</p>
    <ul>
      for change in raises key (change.serial, change.measurement.id) {
        <li>
          <strong>{change.serial}</strong>
          ": {change.measurement.name}, {wording.change(change.from, change.to)}"
        </li>
      }
    </ul>
    <label>
      <input type="checkbox" checked={is_agreed} on.change={on.agree(checked)}/>
      "These are new readings"
    </label>
  </div>
}

fn sample_row(of: Kind, measurements: [Measurement]) -> Text {
  readings = measurements.map(it => "{it.limits.a}").join(", ")
  "{of.prefix}-901, {readings}{if of is :sensor { ", 345" } else { "" }}"
}
