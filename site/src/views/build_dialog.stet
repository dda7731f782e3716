// Builds a module, from a suggested kit or from parts that are picked by hand.
import ../rules/grading { own_grade }
import ../rules/kinds { Kind }
import ../rules/logbook { Job }
import ../rules/matching
import ../rules/parts { Part }
import ../rules/planning { Plan }
import ../rules/serials { tidy_serial }
import ../rules/wording
import ../settings
import ../workshop
import ./job_dialog { JobDialog }
import ./module_drawing { ModuleDrawing }
import ./scanning { select_text }

pub view BuildDialog(suggested: [Text?], on.close) {
  var serial = workshop.register.next_serial(:module)
  var slots: List<Text?> = copy suggested
  live picked = @slots.filter_map(it => it)
  live jobs: List<Job> = if @slots.has(none) { [] } else { [:build(tidy_serial(@serial), @picked)] }

  <JobDialog
    title="Build a module"
    accept="Glue it together"
    jobs={@jobs}
    premises={[]}
    on.scan={@serial = value}
    on.close={on.close()}
  >
    <div class="fields">
      <ModuleDrawing slots={@slots}/>
      <div class="stack">
        <label>
          "Module serial"
          <input
            id="module-serial"
            value={edit @serial}
            on.focus={select_text("module-serial")}
            on.mousedown.prevent={select_text("module-serial")}
            on.keydown.enter={select_text("module-serial")}
          />
        </label>
        <Forecast picked={@picked}/>
      </div>
    </div>
    <div class="fields">
      for slot in 0..@slots.size {
        <label>
          {Kind.module.slot_name(slot)}
          <select value={edit @slots[slot]}>
            <option value="">"Choose…"</option>
            for part in on_offer(@slots, slot) {
              <option value={part.serial}>{describe(part, workshop.plan)}</option>
            }
          </select>
        </label>
      }
    </div>
  </JobDialog>
}

// A part that's been picked for one slot isn't offered for the others.
fn on_offer(slots: [Text?], slot: Size) -> List<Part> {
  kind = Kind.module.takes(slot) else return []
  free = workshop.register.select(part => {
    if slots.has(part.serial) { return slots[slot] == part.serial }
    part.kind == kind and part.place == :stock and own_grade(part, workshop.criteria).is_pass()
  })

  free.sorted_by(part => (part.volts() else 1, -own_grade(part, workshop.criteria).rank))
}

fn describe(part: Part, plan: Plan) -> Text {
  line = "{part.serial} · {own_grade(part, workshop.criteria).label} · {wording.latest_test(workshop.criteria, part)}"
  if plan.held_for(part.serial) is some(module) { "{line} · held for {module}" } else { line }
}

view Forecast(picked: [Text]) {
  live voltages = workshop.register.voltages(picked)
  live spread = matching.spread(@voltages)

  if picked.map(it => workshop.register.grade(it)).min_by(grade => grade.rank) is some(worst) {
    <strong class="forecast">
      "At best {wording.grade(worst)} · {wording.voltage_range(@voltages)}"
    </strong>
  }
  if @spread > settings.tolerance {
    <small class="warning">
      "These sensors are {@spread} V apart, and your limit is {settings.tolerance} V."
    </small>
  }
  for serial in picked {
    module = workshop.plan.held_for(serial) else continue
    <small class="warning held">"{serial} is held for {module}, which is waiting for it."</small>
  }
  <small class="muted">
    "Once they're glued, the sensors and the readout board can never return to stock."
  </small>
}
