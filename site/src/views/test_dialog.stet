// Records a test, and shows beforehand what it will do to the grades.
import ../rules/grades { Reading }
import ../rules/impact
import ../rules/logbook { Job }
import ../rules/parts { Measurement, Part, Volts }
import ../workshop
import ./job_dialog { JobDialog }
import ./labels { GradeMark }
import ./measurements { Scale }

pub view TestDialog(part: Part, on.close) {
  var reading: Reading? = none
  var volts: Volts? = part.volts()
  var note = ""
  live gauge = workshop.criteria.of(part.kind)[0]
  live measured: Measurement? = if @reading is some(reading)
      and (part.kind != :sensor or @volts is not none) {
    Measurement { readings: [(0, reading)], volts: @volts, note: @note.trim() }
  } else {
    none
  }

  live jobs: List<Job> = if @measured is some(measured) {
    [:record(part.serial, measured)]
  } else {
    []
  }

  <JobDialog
    title="Test of {part.serial}"
    accept="Save the test"
    jobs={@jobs}
    about={part.serial}
    on.close={on.close()}
  >
    <div class="fields">
      <label>
        "{@gauge.name} ({@gauge.unit})" <input inputmode="decimal" autofocus value={edit @reading}/>
      </label>
      if part.kind is :sensor {
        <label>"Operating voltage (V)" <input inputmode="numeric" value={edit @volts}/></label>
      }
    </div>
    <Scale limits={@gauge.limits} reading={@reading}/>
    <label>"Note" <input placeholder="Optional" value={edit @note}/></label>
    <div class="row regrades" aria-live="polite">
      if @measured is some(measured) {
        for change in (impact.regrades(workshop.register, part.serial, measured) catch _ { [] }) {
          <span class="token regrade">
            "{change.serial} " <GradeMark grade={change.from}/> " → " <GradeMark grade={change.to}/>
          </span>
        }
      } else {
        <small class="muted">
          "Enter a reading of 0 or more, with at most two decimals"
          if part.kind is :sensor { ", and a whole number of volts." } else { "." }
        </small>
      }
    </div>
  </JobDialog>
}
