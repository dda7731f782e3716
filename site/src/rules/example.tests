import ./choices
import ./fixtures
import ./impact

test "the example has a failure to look into, modules to mount and kits to build" {
  register = workshop().register
  made = planning.plan(register, 10)
  expect register.grade("SUP-002") == :failed
  expect made.placements.map(it => "{it.module} {it.position.support}")
    == ["M-035 SUP-002", "M-036 SUP-007"]
  expect made.kits.count(kit => kit.readout is not none and kit.power is not none) >= 4
}

test "the example's failed sensor has a good replacement in stock" {
  register = workshop().register
  :fitted(module, slot) = impact.causes(register, "SUP-002")[0].place else panic("it's in a module")
  expect choices.for_slot(register, register.part(module), slot, 10, planning.Plan {})[0]
    .is_suitable()
}

test "M-036 goes to SUP-008 if SUP-007 fails" {
  var register = workshop().register
  fixtures.retest(edit register, "SUP-007", :failed)
  expect planning.plan(register, 10).placements.map(it => "{it.module} {it.position.support}")
    == ["M-035 SUP-002", "M-036 SUP-008"]
}
