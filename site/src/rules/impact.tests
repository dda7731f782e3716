import random
import ./drawn { drawn_workshop }
import ./fixtures { earning, full_support, january, retest, stamp }

test "a failure points to the rest of its batch, wherever those are" {
  var register = full_support()
  for serial in ["X1", "X2", "X3", "X4"] {
    register.add(serial, :sensor, "W1")
    retest(edit register, serial, :a)
  }

  register.add("BOARD", :readout, "W1")
  register.scrap("X4")
  for number in 1..=2 {
    register.remove("M{number}-S1", stamp.at)
    register.fit("X{number}", "M{number}", 0, stamp.at)
  }

  reach = of(register, register.part("X1"))
  expect reach.batch_mates == ["X2", "X3"] and reach.batch_assemblies == ["M2"]
  expect of(register, register.part("M3-S1")).batch_mates.is_empty()
}

test "a retest's preview has the grades that recording it then gives" (seed: Int) {
  (register, _) = drawn_workshop(seed)
  var rng = random.new(seed)
  part = register.parts.value_at(rng.below(register.parts.size))
  if part.is_gone() { return }
  grade = [Grade.a, :b, :c, :failed][rng.below(4)]
  shown = regrades(register, part.serial, earning(part.kind, grade))

  var retested = copy register
  retest(edit retested, part.serial, grade)
  for serial, _ in register.parts {
    change = Regrade { serial, from: register.grade(serial), to: retested.grade(serial) }
    expect shown.has(change) or (change.from == change.to and shown.all(it => it.serial != serial))
  }
}

test "a dated test's preview has the grades that recording it then gives" (seed: Int) {
  var rng = random.new(seed), register = full_support()
  register.remove("M1-PB", january(4))
  register.fit("M1-PB", "M1", 5, january(4))
  for _ in 0..12 {
    part = copy register.part(["M1-S1", "M1", "SUP"][rng.below(3)])
    grade = [Grade.a, :b, :c, :failed][rng.below(4)]
    measured = TestResult { ..earning(part.kind, grade), at: january(rng.between(1, 7)) }
    shown = regrades(register, part.serial, measured)
    register.record(part.serial, Test { measured, stamp: Stamp { at: january(8) } })
    for change in shown { expect change.to == register.grade(change.serial) }
  }
}

test "a neighbor that has failed too isn't called reusable" {
  var register = full_support()
  for module in ["M1", "M2"] { retest(edit register, module, :failed) }
  expect of(register, register.part("M1")).bolted == ["M1-PB", "M3", "M4", "M5", "M6"]
  expect causes(register, "SUP").map(part => part.serial) == ["M1", "M2"]
}

test "only the case of the letters A to Z is ignored in a batch" {
  (first, second, is_same) = each(
    ("Lot az-9", "lOT AZ-9", true),
    ("Éa", "ÉA", true),
    ("É", "é", false),
    ("[", "\{", false),
    ("W7", "W 7", false),
  )
  var register = Register()
  register.add("X1", :sensor, first)
  register.add("X2", :sensor, second)
  expect of(register, register.part("X1")).batch_mates.has("X2") == is_same
}
