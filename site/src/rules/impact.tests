import ./fixtures { full_support, retest }

test "a failure points to the rest of its batch, wherever those are" {
  var register = full_support()
  for serial in ["X1", "X2", "X3", "X4"] {
    register.add(serial, :sensor, "W1")
    retest(edit register, serial, :a)
  }

  register.add("BOARD", :readout, "W1")
  register.scrap("X4")
  for number in 1..=2 {
    register.remove("M{number}-S1")
    register.fit("X{number}", "M{number}", 0)
  }

  reach = of(register, register.part("X1"))
  expect reach.batch_mates == ["X2", "X3"] and reach.batch_holders == ["M2"]
  expect of(register, register.part("M3-S1")).batch_mates.is_empty()
}

test "a neighbor that has failed too isn't called reusable" {
  var register = full_support()
  for module in ["M1", "M2"] { retest(edit register, module, :failed) }
  expect of(register, register.part("M1")).bolted == ["M1-PB", "M3", "M4", "M5", "M6"]
  expect causes(register, "SUP").map(part => part.serial) == ["M1", "M2"]
}
