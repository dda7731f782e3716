// What's in each of an assembly's slots.
import ../rules/kinds { ring_of }
import ../rules/parts { Part }
import ../rules/wording
import ../workshop
import ./labels { PartLink }
import ./part_dialogs { Intent }

pub view Slots(assembly: Part, on.intend: Intent) {
  <ul class="list slots" tabindex="-1">
    for slot, occupant in assembly.slots key slot {
      <li>
        <div>
          if occupant is some(serial) {
            <PartLink serial={serial}/>
          } else {
            <span class="muted">"Empty"</span>
          }
          <small>" {describe(assembly, slot)}"</small>
        </div>
        if occupant is some(serial) {
          <button
            class="ghost small"
            aria-label="Replace {serial}"
            on.click={on.intend(Intent(assembly.serial, :fit(slot)))}
          >
            "Replace"
          </button>
          <button
            class="ghost small"
            aria-label="Remove {serial}"
            on.click={on.intend(Intent(serial, :remove))}
          >
            "Remove"
          </button>
        } else {
          <button
            class="small"
            aria-label="Fit {assembly.kind.slot_name(slot).lower_ascii()}"
            on.click={on.intend(Intent(assembly.serial, :fit(slot)))}
          >
            "Fit"
          </button>
        }
      </li>
    }
  </ul>
}

fn describe(assembly: Part, slot: Size) -> Text {
  var facts: List<Text> = [assembly.kind.slot_name(slot)]
  if assembly.kind is :support { facts.push("needs {ring_of(slot).needs.label}") }
  if assembly.slots[slot] is some(serial) and workshop.register.parts.get(serial) is some(part) {
    facts.push(if part.kind.is_glued { "glued" } else { "bolted" })
    facts.push(wording.latest_test(workshop.criteria, part))
  }

  facts.join(" · ")
}
