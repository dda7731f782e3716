// Taking an assembly apart, and what can be recovered from it.
import ./register { Register }

// The serials of the parts that go back to stock, and of those that are lost with the glue.
pub data Salvage { reusable: List<Text> = [], lost: List<Text> = [] }

// A support's modules are unbolted whole, except that those in `opened` are dismantled too. The
// bare support stays in stock. A module comes off its support first, and nothing is left of it.
pub fn dismantle(edit register: Register, serial: Str, opened: [Text] = []) -> Salvage {
  claim if succeeds { is_true_of(result, register) }

  assembly = copy register.part(serial)
  inside = register.contents(serial)
  if assembly.kind is :support {
    for held in assembly.slots {
      module = held else continue
      if opened.has(module) { break_open(edit register, module) } else { register.remove(module) }
    }
  } else {
    break_open(edit register, serial)
  }

  Salvage {
    reusable: inside.filter(it => register.parts.get(it)?.place == :stock),
    lost: inside.filter(it => register.parts.get(it)?.place is some(:lost(_))),
  }
}

spec fn is_true_of(salvage: Salvage, register: Register) -> Bool {
  (every serial in salvage.reusable { register.parts.get(serial)?.place == :stock })
    and every serial in salvage.lost { register.parts.get(serial)?.place is some(:lost(_)) }
}

fn break_open(edit register: Register, serial: Str) {
  module = copy register.part(serial)
  if module.holder() is not none { register.remove(serial) }
  for held in module.slots {
    if held is some(inner) { register.remove(inner) }
  }

  register.scrap(serial)
}

// This does the real thing to a copy, so a preview can't differ from what then happens.
pub fn preview(register: Register, serial: Str, opened: [Text] = []) -> Salvage {
  var trial = copy register
  dismantle(edit trial, serial, opened)
}
