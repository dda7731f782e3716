fn pool_of(sensors: [(Grade, Volts)]) -> List<Sensor> {
  List.filled_by(sensors.size, i => Sensor {
    serial: "S{i}",
    grade: sensors[i].0,
    volts: sensors[i].1,
  })
}

fn picked_volts(sensors: [(Grade, Volts)], tolerance: Tolerance) -> List<Volts> {
  (pick_set(pool_of(sensors), tolerance) else []).map(sensor => sensor.volts).sorted()
}

test "a set may be exactly as wide as the tolerance" {
  sensors: List<(Grade, Volts)> = [(:a, 110), (:a, 100), (:a, 105), (:a, 105)]
  expect picked_volts(sensors, 10) == [100, 105, 105, 110]
  expect picked_volts(sensors, 9).is_empty() and picked_volts([], 9).is_empty()
}

test "a set is topped up with as few better sensors as it can be" {
  sensors: List<(Grade, Volts)> = [
    (:a, 100), (:a, 101), (:a, 102), (:a, 109), (:b, 115), (:b, 116), (:b, 117),
  ]
  expect picked_volts(sensors, 10) == [109, 115, 116, 117]
}

// Tries every way to leave out the first voltage, or to give it three partners.
fn most_sets(volts: [Int], tolerance: Int) -> Int {
  max_depth 20

  if volts.size < 4 { return 0 }
  var most = most_sets(volts[1..], tolerance)
  for i in 1..volts.size {
    for j in i + 1..volts.size {
      for k in j + 1..volts.size {
        set = [volts[0], volts[i], volts[j], volts[k]].sorted()
        if set[3] - set[0] > tolerance { continue }
        rest = volts[1..i] + volts[i + 1..j] + volts[j + 1..k] + volts[k + 1..]
        most = max(most, 1 + most_sets(rest, tolerance))
      }
    }
  }

  most
}

test "picking one grade's sets in turn makes as many as there can be" (offsets: [u8; 12]) {
  var pool = pool_of(offsets.map(offset => (Grade.a, Volts(100 + Int(offset) % 30))))
  possible = most_sets(pool.map(sensor => Int(sensor.volts)), 8)
  var made = 0
  while pick_set(pool, 8) is some(set) {
    pool.retain(sensor => not set.has(sensor))
    made += 1
  }

  expect made == possible and pool.size == 12 - 4 * made
}
