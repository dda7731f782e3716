// Everything that a failed reading affects.
import icons { Icon }
import ../rules/criteria { Measurement }
import ../rules/grading { failures }
import ../rules/impact
import ../rules/parts { Part }
import ../rules/wording
import ../workshop
import ./labels { PartLink }
import ./part_dialogs { Intent }

pub view Failure(part: Part, on.intend: Intent) {
  live reach = impact.of(workshop.register, part)
  live failed_on = failures(part, workshop.criteria)

  <div class="card stack failure">
    <hgroup>
      <h2>
        <Icon name={icons.triangle_alert}/>
        "{part.kind.label} {part.serial} fails on {wording.names(@failed_on)}"
      </h2>
      for measurement in @failed_on { <FailedReading part={part} measurement={measurement}/> }
    </hgroup>
    <dl>
      <Group title="Fails with it" serials={@reach.assemblies}/>
      <Group title="Lost if the module is dismantled" serials={@reach.glued}/>
      <Group title="Can be unbolted and reused" serials={@reach.bolted}/>
    </dl>
    if not @reach.batch_mates.is_empty() {
      <details>
        <summary>
          "Batch {part.batch} has {@reach.batch_mates.size} more, which may share the fault"
        </summary>
        <dl>
          <Group title="Other assemblies that have one" serials={@reach.batch_assemblies}/>
          <Group title="The rest of the batch" serials={@reach.batch_mates}/>
        </dl>
      </details>
    }
    <Remedies part={part} on.intend={on.intend(value)}/>
  </div>
}

view FailedReading(part: Part, measurement: Measurement) {
  measured = part.tests[part.last_test_of(measurement) else return].measured
  reading = measured.reading_of(measurement) else return

  // Among several measurements, the operating voltage could be taken for one of the readings.
  amount = if workshop.criteria.of(part.kind).size == 1 {
    wording.test_result([measurement], measured)
  } else {
    wording.quantity(measurement, reading)
  }

  <p>
    "{measurement.name} was {amount}, and the limit is {wording.quantity(measurement, measurement.limits.c)}. "
    {measured.note}
  </p>
  if part.valid_reading(measurement) is none {
    <p>"That reading is void, but the support counts as failed until it has a good one."</p>
  }
}

view Group(title: Str, serials: [Text]) {
  if not serials.is_empty() {
    <div class="group">
      <dt>{title}</dt>
      <dd>
        for serial in serials { " " <PartLink serial={serial}/> }
      </dd>
    </div>
  }
}

view Remedies(part: Part, on.intend: Intent) {
  live module = if part.kind is :module { some(part.serial) } else { part.parent() }

  <div class="row">
    if part.place is :fitted(assembly, slot) {
      <button on.click={on.intend(Intent(assembly, :fit(slot)))}>
        <Icon name={icons.arrow_left_right}/>"Find a replacement for {part.serial}"
      </button>
    }
    if @module is some(serial) {
      <button on.click={on.intend(Intent(serial, :dismantle))}>
        <Icon name={icons.hammer}/>"Dismantle {serial}"
      </button>
    }
  </div>
}
