// Taking an assembly apart, and what can be recovered from it.
import ./parts { Part, Place }
import ./register { Parts, Register, dates_removals, is_fitted_in, keeps_records, place_once_out }

// The serials of the parts that go back to stock, and of those that are lost with the glue.
pub data Salvage { reusable: List<Text> = [], lost: List<Text> = [] }

// A support's modules are unbolted whole, except that those in `opened` are dismantled too. The
// bare support stays in stock. A module comes off its support first, and nothing is left of it.
pub fn dismantle(edit register: Register, serial: Str, at: Moment, opened: [Text] = []) -> Salvage {
  claim if is_standing_assembly(old register.parts, serial) { succeeds }
  claim if succeeds {
    is_dismantled(old register.parts, register.parts, serial, opened)
  }

  claim if succeeds { dates_removals(old register.parts, register.parts, at) }
  claim if succeeds { is_true_of(result, register) }
  claim if succeeds { is_full_report(result, old register.parts, serial, opened) }

  assembly = copy register.part(serial)
  inside = register.contents(serial)
  if assembly.kind is :support {
    for position, occupant in assembly.slots {
      invariant keeps_records(old register.parts, register.parts)
      invariant dates_removals(old register.parts, register.parts, at)
      invariant every it, was in old register.parts {
        register.parts.get(it)?.place
          == if is_on_first(old register.parts, was, serial, position) {
            fate(old register.parts, was, serial, opened)
          } else {
            was.place
          }
      }

      module = occupant else continue
      if opened.has(module) {
        break_open(edit register, module, at)
      } else {
        register.remove(module, at)
      }
    }
  } else {
    break_open(edit register, serial, at)
  }

  Salvage {
    reusable: inside.filter(it => register.parts.get(it)?.place == :stock),
    lost: inside.filter(it => register.parts.get(it)?.place is some(:lost(_))),
  }
}

spec fn is_true_of(salvage: Salvage, register: Register) -> Bool {
  (every serial in salvage.reusable { register.parts.get(serial)?.place == :stock })
    and every serial in salvage.lost { register.parts.get(serial)?.place is some(:lost(_)) }
}

pub spec fn is_standing_assembly(all: Parts, serial: Text) -> Bool {
  all.get(serial) is some(part) and (part.kind is :module | :support) and not part.is_gone()
}

pub spec fn is_dismantled(before: Parts, after: Parts, serial: Text, opened: [Text]) -> Bool {
  keeps_records(before, after)
    and every it, was in before { after.get(it)?.place == fate(before, was, serial, opened) }
}

// Where a dismantling leaves a part, which may be one that has nothing to do with it.
pub spec fn fate(all: Parts, part: Part, serial: Text, opened: [Text]) -> Place {
  if is_broken_open(all, part.serial, serial, opened) { return :scrapped }
  :fitted(parent, _) = part.place else return part.place
  if parent == serial or is_broken_open(all, parent, serial, opened) {
    place_once_out(part)
  } else {
    part.place
  }
}

pub spec fn is_broken_open(all: Parts, module: Text, serial: Text, opened: [Text]) -> Bool {
  if all.get(serial)?.kind == :support {
    opened.has(module) and is_fitted_in(all, module, serial)
  } else {
    module == serial
  }
}

// The report has every part that goes back to stock or is lost, and no other.
pub spec fn is_full_report(report: Salvage, all: Parts, serial: Text, opened: [Text]) -> Bool {
  (every it in report.reusable + report.lost { all.has(it) }) and every it, was in all {
    now = fate(all, was, serial, opened)
    report.reusable.has(it) == (now != was.place and now == :stock)
      and report.lost.has(it) == (now != was.place and now is :lost(_))
  }
}

// Whether a part is in one of a support's first slots, or in a module that is.
spec fn is_on_first(all: Parts, part: Part, support: Text, count: Int) -> Bool {
  :fitted(parent, slot) = part.place else return false
  if parent == support { return slot < count }
  all.get(parent)?.place is some(:fitted(outer, position)) and outer == support and position < count
}

fn break_open(edit register: Register, serial: Str, at: Moment) {
  claim if is_standing_assembly(old register.parts, serial) { succeeds }
  claim if succeeds { keeps_records(old register.parts, register.parts) }
  claim if succeeds { dates_removals(old register.parts, register.parts, at) }
  claim if succeeds {
    every it, was in old register.parts {
      register.parts.get(it)?.place
        == if it == serial {
          Place.scrapped
        } else if is_fitted_in(old register.parts, it, serial) {
          place_once_out(was)
        } else {
          was.place
        }
    }
  }

  if register.part(serial).parent() is not none { register.remove(serial, at) }
  prove dates_removals(old register.parts, register.parts, at)
  spec unmounted = register.parts
  empty_out(edit register, serial, at)
  proof removals_add_up(old register.parts, unmounted, register.parts, at)
  register.scrap(serial)
}

proof fn removals_add_up(first: Parts, second: Parts, third: Parts, at: Moment) {
  require dates_removals(first, second, at) and dates_removals(second, third, at)
  claim dates_removals(first, third, at)
}

fn empty_out(edit register: Register, serial: Str, at: Moment) {
  claim succeeds == (old register.parts).has(serial)
  claim if succeeds { keeps_records(old register.parts, register.parts) }
  claim if succeeds { dates_removals(old register.parts, register.parts, at) }
  claim if succeeds {
    every occupant in register.parts[serial].slots { occupant is none }
  }

  claim if succeeds {
    every it, was in old register.parts {
      register.parts.get(it)?.place
        == if is_fitted_in(old register.parts, it, serial) {
          place_once_out(was)
        } else {
          was.place
        }
    }
  }

  slots = copy register.part(serial).slots
  for next, occupant in slots {
    invariant keeps_records(old register.parts, register.parts)
    invariant dates_removals(old register.parts, register.parts, at)
    invariant every it, was in old register.parts {
      register.parts.get(it)?.place
        == if was.place is :fitted(parent, slot) and parent == serial and slot < next {
          place_once_out(was)
        } else {
          was.place
        }
    }

    inner = occupant else continue
    prove (old register.parts).get(inner)?.place == :fitted(serial, next)
    register.remove(inner, at)
  }
}

// This does the real thing to a copy, so a preview can't differ from what then happens.
pub fn preview(register: Register, serial: Str, opened: [Text] = []) -> Salvage {
  claim if is_standing_assembly(register.parts, serial) { succeeds }
  claim if succeeds { is_full_report(result, register.parts, serial, opened) }

  var trial = copy register
  dismantle(edit trial, serial, Moment.epoch(), opened)
}
