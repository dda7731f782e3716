// Everything that a failed test affects.
import icons { Icon }
import ../rules/impact
import ../rules/parts { Part }
import ../rules/wording
import ../workshop
import ./labels { PartLink }
import ./part_dialogs { Intent }

pub view Failure(part: Part, on.intend: Intent) {
  live reach = impact.of(workshop.register, part)
  live gauge = workshop.criteria.of(part.kind)[0]
  live test = if part.kind is :support { "last test" } else { "test" }

  measured = part.tests.last()?.measured else return

  <div class="card stack failure">
    <hgroup>
      <h2>
        <Icon name={icons.triangle_alert}/>"{part.kind.label} {part.serial} failed its {@test}"
      </h2>
      <p>
        "{@gauge.name} was {wording.measurement([@gauge], measured)}, and the limit is {wording.figure(@gauge.limits.c)} {@gauge.unit}. "
        {measured.note}
      </p>
      if part.own_grade(workshop.criteria) == :pending {
        <p>"That test is void, but the support counts as failed until it passes another."</p>
      }
    </hgroup>
    <dl>
      <Group title="Fails with it" serials={@reach.assemblies}/>
      <Group title="Lost if the module is dismantled" serials={@reach.glued}/>
      <Group title="Can be unbolted and reused" serials={@reach.bolted}/>
    </dl>
    if not @reach.batch_mates.is_empty() {
      <details>
        <summary>
          "Batch {part.batch} has {@reach.batch_mates.size} more, which may share the fault"
        </summary>
        <dl>
          <Group title="Other assemblies that have one" serials={@reach.batch_holders}/>
          <Group title="The rest of the batch" serials={@reach.batch_mates}/>
        </dl>
      </details>
    }
    <Remedies part={part} on.intend={on.intend(value)}/>
  </div>
}

view Group(title: Str, serials: [Text]) {
  if not serials.is_empty() {
    <div class="group">
      <dt>{title}</dt>
      <dd>
        for serial in serials { " " <PartLink serial={serial}/> }
      </dd>
    </div>
  }
}

view Remedies(part: Part, on.intend: Intent) {
  live module = if part.kind is :module { some(part.serial) } else { part.holder() }

  <div class="row">
    if part.place is :fitted(assembly, slot) {
      <button on.click={on.intend(Intent(assembly, :fit(slot)))}>
        <Icon name={icons.arrow_left_right}/>"Find a replacement for {part.serial}"
      </button>
    }
    if @module is some(serial) {
      <button on.click={on.intend(Intent(serial, :dismantle))}>
        <Icon name={icons.hammer}/>"Dismantle {serial}"
      </button>
    }
  </div>
}
