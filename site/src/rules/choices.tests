import ./drawn { drawn_workshop }
import ./fixtures { full_support, retest, stamp, stock, stock_module }

test "a loose module's slot calls for the grade of its worst other part that passes" {
  var register = Register()
  stock_module(edit register, "M", :a)
  retest(edit register, "M-S1", :c)
  retest(edit register, "M-S2", :failed)
  retest(edit register, "M-RB", :b)
  expect [0, 1].map(slot => grade_needed(register, register.part("M"), slot)) == [:b, :c]
}

test "the closest sensor isn't the best match if it would leave another slot unfillable" {
  var register = full_support()
  for part in ["M1-S1", "M1-S2"] { register.remove(part, stamp.at) }
  for volts in [97, 108, 109] { stock(edit register, "V{volts}", :sensor, :a, volts) }
  offered = for_slot(register, register.part("M1"), 0, 10, planning.plan(register, 10))
  expect offered.map(it => it.serial) == ["V108", "V109", "V97"]
    and best_match(register, register.part("M1"), offered) == "V108"
}

test "a held part is the best match for its own slot, and is only on offer for other modules" (
  seed: Int,
) {
  (register, tolerance) = drawn_workshop(seed)
  plan = planning.plan(register, tolerance)
  for module in register.select(part => part.kind is :module) {
    for slot, occupant in module.slots {
      offered = for_slot(register, module, slot, tolerance, plan)
      for hold in plan.holds {
        fitting = hold.parts.filter(it => module.kind.takes(slot) == register.parts[it].kind)
        expect fitting.all(serial => offered.any(it => it.serial == serial))
        is_best = best_match(register, module, offered) is some(best) and fitting.has(best)
        if hold.module != module.serial {
          expect not is_best
        } else if occupant is none {
          expect is_best
        }
      }
    }
  }
}
