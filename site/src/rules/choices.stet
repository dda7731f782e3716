// Ranks the parts in stock for one slot. A concern is only advice, since the register has to be
// able to record what was really fitted.
import ./grades { Grade }
import ./kinds { Ring, ring_of }
import ./matching { Tolerance }
import ./parts { Part }
import ./planning { Outlook, Plan }
import ./register { Register }

pub data Choice {
  key serial: Text,
  grade: Grade,
  spread: Int,  // For a sensor, this is how many volts apart the module's sensors would be.
  is_too_low: Bool,
  is_mismatched: Bool,
  wanted_by: Ring?,  // This is a ring further in, which still needs parts as good as this one.
  held_for: Text?,   // This is another module, which is waiting for the part.
  is_due: Bool,      // The part is held for this module, and the slot is empty.
}

pub fn Choice.is_suitable(self) -> Bool { not @is_too_low and not @is_mismatched }

pub fn best_match(offered: [Choice]) -> Text? {
  offered.first_where(
    it => it.is_suitable() and it.wanted_by is none and it.held_for is none
  )?.serial
}

// What's held for this slot comes first, since another part might not go with the rest of what's
// held. Then come the suitable parts, and of those the lowest grade and then the closest voltage.
pub fn for_slot(
  register: Register,
  assembly: Part,
  slot: Size,
  tolerance: Tolerance,
  plan: Plan,
) -> List<Choice> {
  kind = assembly.kind.takes(slot) else return []
  needed = grade_needed(register, assembly, slot)
  staying = register.voltages(others(assembly, slot))
  var found = List<Choice>()
  for part in planning.in_stock(register, kind) {
    grade = register.grade(part.serial)
    if not grade.is_pass() { continue }
    spread = if part.volts() is some(volts) { matching.spread([volts] + copy staying) } else { 0 }

    held_for = plan.held_for(part.serial)
    is_due = held_for == assembly.serial and assembly.slots[slot] is none
    wanting = plan.outlooks.first_where(
      it => is_wanting(it, kind) and grade.meets(it.ring.needs) and not needed.meets(it.ring.needs)
    )
    found.push(Choice {
      serial: part.serial,
      grade,
      spread,
      is_too_low: not grade.meets(needed),
      is_mismatched: spread > tolerance,
      wanted_by: if is_due { none } else { wanting?.ring },
      held_for: if held_for == assembly.serial { none } else { held_for },
      is_due,
    })
  }

  found.sorted_by(
    it => (
      not it.is_due,
      max(it.spread, tolerance),
      it.is_too_low,
      (it.grade.rank - needed.rank).abs(),
      it.spread,
    )
  )
}

// A module that isn't mounted has no ring to go by, so its new part should be as good as its worst.
pub fn grade_needed(register: Register, assembly: Part, slot: Size) -> Grade {
  if assembly.kind is :support { return ring_of(slot).needs }
  if assembly.place is :fitted(_, position) { return ring_of(position).needs }
  passes = others(assembly, slot).map(it => register.grade(it)).filter(it => it.is_pass())
  passes.min_by(grade => grade.rank) else :c
}

pub fn others(assembly: Part, slot: Size) -> List<Text> {
  (assembly.slots[..slot] + assembly.slots[slot + 1..]).filter_map(held => held)
}

fn is_wanting(outlook: Outlook, kind: kinds.Kind) -> Bool {
  outlook.buildable + outlook.short > 0 or (kind is :module and outlook.in_stock > 0)
}
