test "a module takes four sensors and two boards" {
  names = List.filled_by(6, slot => Kind.module.slot_name(slot))
  expect names == ["Sensor 1", "Sensor 2", "Sensor 3", "Sensor 4", "Readout board", "Power board"]
  expect Kind.module.takes(6) is none and Kind.sensor.takes(0) is none
}

test "a support needs its best modules nearest the beam" {
  expect List.filled_by(6, slot => ring_of(slot).needs) == [:a, :b, :b, :c, :c, :c]
  expect Kind.support.slot_name(2) == "Middle position 3"
}
