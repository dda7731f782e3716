test "a reading on a limit earns the better grade" {
  limits = Kind.sensor.gauge().limits
  expect limits.grade(0) == :a and limits.grade(1) == :a
  expect limits.grade(1.01) == :b and limits.grade(2.5) == :b
  expect limits.grade(2.51) == :c and limits.grade(5) == :c
  expect limits.grade(5.01) == :failed
}

// The claims take the limits from `gauge`, so this is the only check of the figures themselves.
test "each kind of part has its own limits" {
  expect Kind.all.map(kind => kind.gauge().limits) == [
    Limits { a: 1, b: 2.5, c: 5 },
    Limits { a: 0.1, b: 0.5, c: 1 },
    Limits { a: 10, b: 20, c: 35 },
    Limits { a: 700, b: 850, c: 1000 },
    Limits { a: 5, b: 8, c: 12 },
  ]
}

test "a module takes four sensors and two boards" {
  names = List.filled_by(6, slot => Kind.module.slot_name(slot))
  expect names == ["Sensor 1", "Sensor 2", "Sensor 3", "Sensor 4", "Readout board", "Power board"]
  expect Kind.module.takes(6) is none and Kind.sensor.takes(0) is none
}

test "a support needs its best modules nearest the beam" {
  expect List.filled_by(6, slot => ring_of(slot).needs) == [:a, :b, :b, :c, :c, :c]
  expect Kind.support.slot_name(2) == "Middle position 3"
}
