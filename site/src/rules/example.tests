test "the example has a failure to look into, modules to mount and kits to build" {
  register = workshop().register
  made = planning.plan(register, 10)
  expect register.grade("SUP-002") == :failed
  expect not made.placements.is_empty()
  expect made.kits.count(kit => kit.readout is not none and kit.power is not none) >= 4
}
