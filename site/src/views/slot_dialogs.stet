// Fitting, replacing and removing the part in one slot.
import ../rules/choices { Choice }
import ../rules/grading { is_failed_support }
import ../rules/logbook { Job }
import ../rules/parts { Part }
import ../rules/premises { Premise }
import ../rules/serials { tidy_serial }
import ../rules/wording
import ../settings
import ../workshop
import ./consequences { Fate, VoidsTests }
import ./job_dialog { JobDialog }
import ./labels { GradeMark }

pub view FitDialog(assembly: Part, slot: Size, premises: [Premise], on.close) {
  live offered =
    choices.for_slot(workshop.register, assembly, slot, settings.tolerance, workshop.plan)
  live best = choices.best_match(workshop.register, assembly, @offered)
  var chosen: Text? = @best
  var missed: Text? = none
  live occupant = assembly.slots[slot]
  live picked = @offered.filter(it => @chosen == it.serial)
  live kind = assembly.kind.takes(slot) else panic("only a real slot has a button")

  fn choose(serial: Text) {
    is_offered = @offered.any(it => it.serial == serial)
    @chosen = if is_offered { serial } else { none }
    @missed = if is_offered { none } else { serial }
    if is_offered { Window.scroll_into_view("choice-{serial}") }
  }

  <JobDialog
    title={
      if @occupant is some(serial) {
        "Replace {serial} in {assembly.serial}"
      } else {
        "Fit a {@kind.noun} in {assembly.serial}"
      }
    }
    accept={if @kind.is_glued { "Glue it in" } else { "Bolt it on" }}
    jobs={@picked.map(it => fitting(it.serial, assembly, slot))}
    premises={premises}
    on.scan={choose(tidy_serial(value))}
    on.close={on.close()}
  >
    <p class="muted wanted">{wanted(assembly, slot)}</p>
    if is_failed_support(assembly, workshop.criteria) {
      <p class="alert danger">
        "{assembly.serial} has failed its own test, so no module is suggested for it."
      </p>
    }
    if @missed is some(serial) {
      <p class="alert danger" role="alert">"{serial} isn't on offer, so nothing is chosen."</p>
    }
    if @offered.is_empty() {
      <p class="empty">"No {@kind.noun} in stock has passed its tests."</p>
    } else {
      <div class="choices" role="radiogroup" aria-label="Parts in stock">
        for choice in @offered {
          <label class="choice" id="choice-{choice.serial}">
            <input
              type="radio"
              name="part"
              aria-label={choice.serial}
              checked={@chosen == choice.serial}
              on.change={choose(choice.serial)}
            />
            <Offer choice={choice} is_best={@best == choice.serial}/>
          </label>
        }
      </div>
      if @occupant is some(serial) { <Fate serial={serial}/> }
      <VoidsTests
        assemblies={[assembly.serial] + workshop.register.assemblies_around(assembly.serial)}
      />
    }
  </JobDialog>
}

fn wanted(assembly: Part, slot: Size) -> Text {
  grade =
    "This slot calls for {wording.grade(choices.grade_needed(workshop.register, assembly, slot))}"
  voltages = workshop.register.voltages(choices.others(assembly, slot))
  if assembly.kind.takes(slot) != :sensor or voltages.is_empty() { return "{grade}." }
  "{grade}, and the other sensors run at {wording.voltage_range(voltages)}."
}

fn fitting(serial: Str, assembly: Part, slot: Size) -> Job {
  if assembly.slots[slot] is some(occupant) {
    :replace(occupant, serial)
  } else {
    :fit(serial, assembly.serial, slot)
  }
}

view Offer(choice: Choice, is_best: Bool) {
  <GradeMark grade={choice.grade}/>
  <strong>" {choice.serial} "</strong>
  if workshop.register.parts.get(choice.serial) is some(part) {
    <span class="muted">{wording.latest_test(workshop.criteria, part)}</span>
  }
  <span class="advice">
    if is_best { <span class="badge success">" Best match"</span> }
    if choice.is_mismatched {
      <span class="badge warning">" {choice.spread} V apart"</span>
    }
    if choice.is_too_low { <span class="badge warning">" Grade too low"</span> }
    if choice.held_for is some(module) {
      <span class="badge">" Held for {module}"</span>
    } else if choice.is_suitable() and choice.wanted_by is some(ring) {
      <span class="badge">" Save for the {ring.name} ring"</span>
    }
  </span>
}

pub view RemoveDialog(serial: Str, premises: [Premise], on.close) {
  <JobDialog
    title="Remove {serial}"
    accept="Remove it"
    jobs={[:remove(serial)]}
    premises={premises}
    is_destructive={true}
    on.close={on.close()}
  >
    <Fate serial={serial}/>
    <VoidsTests assemblies={workshop.register.assemblies_around(serial)}/>
  </JobDialog>
}
