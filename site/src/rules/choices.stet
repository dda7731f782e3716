// Ranks the parts in stock for one slot. A concern is only advice, since the register has to be
// able to record what was really fitted.
import ./grades { Grade }
import ./grading { is_failed_support, is_support_over_limit }
import ./job_rules { is_ready }
import ./kinds { Ring, ring_of }
import ./matching { Tolerance, are_within }
import ./parts { Part }
import ./planning { Outlook, Plan }
import ./register { Parts, Register, earns }

pub data Choice {
  key serial: Text,
  grade: Grade,
  spread: Int,  // For a sensor, this is how many volts apart the module's sensors would be.
  is_too_low: Bool,
  is_mismatched: Bool,
  wanted_by: Ring?,  // This is a ring further in, which still needs parts as good as this one.
  held_for: Text?,   // This is another module, which is waiting for the part.
  is_due: Bool,      // The part is held for this module, and the slot is empty.
}

pub fn Choice.is_suitable(self) -> Bool { not @is_too_low and not @is_mismatched }

pub fn best_match(register: Register, assembly: Part, offered: [Choice]) -> Text? {
  claim if result is some(serial) {
    not is_failed_support(assembly, register.criteria) and any at, choice in offered {
      choice.serial == serial
        and has_no_concern(choice)
        and every earlier in offered[..at] { not has_no_concern(earlier) }
    }
  } else {
    is_failed_support(assembly, register.criteria)
      or every choice in offered { not has_no_concern(choice) }
  }

  if is_failed_support(assembly, register.criteria) { return none }
  offered.first_where(
    it => it.is_suitable() and it.wanted_by is none and it.held_for is none
  )?.serial
}

// What's held for this slot comes first, since another part might not go with the rest of what's
// held. Then come the suitable parts, and of those the lowest grade and then the closest voltage.
pub fn for_slot(
  register: Register,
  assembly: Part,
  slot: Size,
  tolerance: Tolerance,
  plan: Plan,
) -> List<Choice> {
  // It offers each part that could be fitted, once, and no other.
  claim every it: Text {
    result.any(choice => choice.serial == it) == is_ready(register, it, assembly.kind.takes(slot))
  }

  claim result.all_distinct(choice => choice.serial)
  claim every choice in result {
    is_described(choice, register, assembly, slot, tolerance, plan)
  }

  claim every later in 0..result.size {
    every earlier in 0..later { may_precede(result[earlier], result[later]) }
  }

  kind = assembly.kind.takes(slot) else return []
  needed = grade_needed(register, assembly, slot)
  staying = register.voltages(others(assembly, slot))
  prove every at, occupant in assembly.slots {
    if at != slot
        and occupant is some(other)
        and register.parts.get(other)?.volts() is some(volts) {
      staying.has(volts)
    }
  }

  var found = List<Choice>()
  stocked = planning.in_stock(register, kind)
  for at, part in stocked {
    invariant every choice in found {
      is_described(choice, register, assembly, slot, tolerance, plan)
    }

    invariant every it: Text {
      found.any(choice => choice.serial == it)
        == (earns(register, it, :c) and any i in 0..at { stocked[i].serial == it })
    }

    invariant found.all_distinct(choice => choice.serial)

    grade = register.grade(part.serial)
    if not grade.is_pass() { continue }
    spread = if part.volts() is some(volts) { matching.spread([volts] + copy staying) } else { 0 }

    held_for = plan.held_for(part.serial)
    is_due = held_for == assembly.serial and assembly.slots[slot] is none
    wanting = plan.outlooks.first_where(
      it => is_wanting(it, kind) and grade.meets(it.ring.needs) and not needed.meets(it.ring.needs)
    )
    found.push(Choice {
      serial: part.serial,
      grade,
      spread,
      is_too_low: not grade.meets(needed),
      is_mismatched: spread > tolerance,
      wanted_by: if is_due { none } else { wanting?.ring },
      held_for: if held_for == assembly.serial { none } else { held_for },
      is_due,
    })
  }

  found.sorted_by(
    it => (
      not it.is_due,
      max(it.spread, tolerance),
      it.is_too_low,
      (it.grade.rank - needed.rank).abs(),
      it.spread,
    )
  )
}

// A module that isn't mounted has no ring to go by, so its new part should be as good as its worst.
pub fn grade_needed(register: Register, assembly: Part, slot: Size) -> Grade {
  claim if assembly.kind is :support { result == ring_of(slot).needs }
  claim if assembly.kind is :module and assembly.place is :fitted(_, position) {
    result == ring_of(position).needs
  }

  if assembly.kind is :support { return ring_of(slot).needs }
  if assembly.place is :fitted(_, position) { return ring_of(position).needs }
  passes = others(assembly, slot).map(it => register.grade(it)).filter(it => it.is_pass())
  passes.min_by(grade => grade.rank) else :c
}

pub fn others(assembly: Part, slot: Size) -> List<Text> {
  claim every it: Text {
    result.has(it) == any at, occupant in assembly.slots { at != slot and occupant == it }
  }

  (assembly.slots[..slot] + assembly.slots[slot + 1..]).filter_map(it => it)
}

fn is_wanting(outlook: Outlook, kind: kinds.Kind) -> Bool {
  outlook.matched + outlook.short > 0 or (kind is :module and outlook.built > 0)
}

pub spec fn has_no_concern(choice: Choice) -> Bool {
  not choice.is_too_low
    and not choice.is_mismatched
    and choice.wanted_by is none
    and choice.held_for is none
}

// Each warning is given exactly when it applies.
pub spec fn is_described(
  choice: Choice,
  register: Register,
  assembly: Part,
  slot: Size,
  tolerance: Int,
  plan: Plan,
) -> Bool {
  some(part) = register.parts.get(choice.serial) else return false
  needed = grade_needed(register, assembly, slot)
  waiting = plan.held_for(choice.serial)
  choice.grade == register.grade(choice.serial)
    and choice.is_too_low == not choice.grade.meets(needed)
    and choice.is_mismatched == (choice.spread > tolerance)
    and (every limit: Tolerance {
      (choice.spread > limit)
        == (part.volts() is some(volts)
          and not are_within([volts] + register.voltages(others(assembly, slot)), limit))
    })
    and (choice.is_mismatched
      or is_close_to_the_rest(register.parts, choice.serial, assembly, slot, tolerance))
    and choice.is_due == (waiting == assembly.serial and assembly.slots.get(slot) is some(none))
    and choice.held_for == (if waiting == assembly.serial { none } else { waiting })
    and if choice.wanted_by is some(ring) {
      not choice.is_due and any it in plan.outlooks {
        it.ring == ring and would_miss(it, part.kind, choice.grade, needed)
      }
    } else {
      choice.is_due
        or every it in plan.outlooks { not would_miss(it, part.kind, choice.grade, needed) }
    }
}

// Whether a ring that needs a better grade than this slot does could still use such a part.
pub spec fn would_miss(outlook: Outlook, kind: kinds.Kind, grade: Grade, needed: Grade) -> Bool {
  outlook.ring.needs.rank > needed.rank
    and grade.meets(outlook.ring.needs)
    and (outlook.matched + outlook.short > 0 or (kind == :module and outlook.built > 0))
}

pub spec fn is_close_to_the_rest(
  all: Parts,
  serial: Text,
  assembly: Part,
  slot: Size,
  tolerance: Int,
) -> Bool {
  some(own) = all.get(serial)?.volts() else return true
  every at, occupant in assembly.slots {
    if at != slot and occupant is some(other) and all.get(other)?.volts() is some(theirs) {
      own - theirs <= tolerance and theirs - own <= tolerance
    }
  }
}

pub spec fn may_precede(first: Choice, second: Choice) -> Bool {
  if first.is_due != second.is_due { return first.is_due }
  if second.is_too_low or second.is_mismatched { return true }
  not first.is_too_low
    and not first.is_mismatched
    and (first.grade.rank < second.grade.rank
      or (first.grade == second.grade and first.spread <= second.spread))
}

// These are the harms, stated without the warnings. Whoever takes the best match isn't refused,
// doesn't spoil the assembly for its ring, doesn't mount a module on a failed support, and doesn't
// take what only another module is waiting for.
pub proof fn the_best_match_does_no_harm(
  register: Register,
  assembly: Part,
  slot: Size,
  tolerance: Tolerance,
  plan: Plan,
) {
  spec all = register.parts
  claim if for_slot(register, assembly, slot, tolerance, plan) returns offered
      and best_match(register, assembly, offered) is some(best) {
    is_ready(register, best, assembly.kind.takes(slot))
      and (if assembly.kind is :support {
        earns(register, best, ring_of(slot).needs)
          and not is_support_over_limit(assembly, register.criteria)
      })
      and (if assembly.kind is :module and assembly.place is :fitted(_, position) {
        earns(register, best, ring_of(position).needs)
      })
      and is_close_to_the_rest(all, best, assembly, slot, tolerance)
      and if plan.holds.any(hold => hold.parts.has(best)) {
        plan.holds.any(hold => hold.parts.has(best) and hold.module == assembly.serial)
      }
  }
}
