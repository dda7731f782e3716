// Records a test, and shows beforehand what it will do to the grades.
import ../rules/criteria { Measurements }
import ../rules/grades { Reading }
import ../rules/impact
import ../rules/logbook { Job }
import ../rules/parts { Part }
import ../rules/premises { Premise }
import ../rules/test_results { TestResult, Volts, readings_of }
import ../rules/wording
import ../workshop
import ./job_dialog { JobDialog }
import ./labels { GradeMark }
import ./part_tests { Scale }
import ./time_field { TimeField, Timing }

pub view TestDialog(part: Part, premises: [Premise], on.close) {
  var measurements: Measurements = workshop.criteria.of(part.kind)
  var cells: List<Reading?> = List.filled(@measurements.size, none)
  var volts: Volts? = part.volts()
  var note = ""
  var timing = Timing.blank
  live is_complete = (part.kind != :sensor or @volts is not none) and @timing.problem() is none
  live measured: TestResult? = if @is_complete {
    readings_of(@measurements, @cells).map(readings => TestResult {
      readings,
      volts: @volts,
      note: @note.trim(),
      at: @timing.moment(),
    })
  } else {
    none
  }

  live jobs: List<Job> = if @measured is some(measured) {
    [:record(part.serial, measured)]
  } else {
    []
  }

  // New criteria are named first, since they may be why the part has changed.
  live all_premises = [Premise.same_criteria(part.kind, @measurements)] + premises

  <JobDialog
    title="Test of {part.serial}"
    accept="Save the test"
    jobs={@jobs}
    premises={@all_premises}
    confirms_on_enter={true}
    on.close={on.close()}
  >
    for at, measurement in @measurements {
      <div class="fields measurement">
        <label>
          {wording.heading(measurement)}
          <input inputmode="decimal" autofocus={at == 0} value={edit @cells[at]}/>
        </label>
        <Scale limits={measurement.limits} reading={@cells[at]}/>
      </div>
    }
    if part.kind is :sensor {
      <label>"Operating voltage (V)" <input inputmode="numeric" value={edit @volts}/></label>
    }
    <TimeField timing={edit @timing}/>
    <label>"Note" <input placeholder="Optional" value={edit @note}/></label>
    <div class="row regrades" aria-live="polite">
      if @measured is some(measured) {
        for change in (impact.regrades(workshop.register, part.serial, measured) catch _ { [] }) {
          <span class="token regrade">
            "{change.serial} " <GradeMark grade={change.from}/> " → " <GradeMark grade={change.to}/>
          </span>
        }
        if wording.caveat(workshop.criteria, part, measured) is some(caveat) {
          <p class="alert warning">{caveat}</p>
        }
      } else if @timing.problem() is some(problem) {
        <p class="alert danger" role="alert">{problem}</p>
      } else {
        <small class="muted">
          "Enter a reading of 0 or more, with at most two decimals"
          if part.kind is :sensor { ", and a whole number of volts." } else { "." }
          if @measurements.size > 1 { " Leave blank what you didn't measure." }
        </small>
      }
    </div>
  </JobDialog>
}
