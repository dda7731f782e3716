import random

fn pool_of(sensors: [(Grade, Volts)]) -> List<Sensor> {
  List.filled_by(sensors.size, i => Sensor {
    serial: "S{i}",
    grade: sensors[i].0,
    volts: sensors[i].1,
  })
}

fn picked_volts(sensors: [(Grade, Volts)], tolerance: Tolerance) -> List<Volts> {
  (pick_set(pool_of(sensors), tolerance) else []).map(sensor => sensor.volts).sorted()
}

test "a set may be exactly as wide as the tolerance" {
  sensors: List<(Grade, Volts)> = [(:a, 110), (:a, 100), (:a, 105), (:a, 105)]
  expect picked_volts(sensors, 10) == [100, 105, 105, 110]
  expect picked_volts(sensors, 9).is_empty() and picked_volts([], 9).is_empty()
}

test "a set is topped up with as few better sensors as it can be" {
  sensors: List<(Grade, Volts)> = [
    (:a, 100), (:a, 101), (:a, 102), (:a, 109), (:b, 115), (:b, 116), (:b, 117),
  ]
  expect picked_volts(sensors, 10) == [109, 115, 116, 117]
}

// Tries every way to leave out the first voltage, or to give it three partners.
fn most_sets(volts: [Int], tolerance: Int) -> Int {
  max_depth 20

  if volts.size < 4 { return 0 }
  var most = most_sets(volts[1..], tolerance)
  for i in 1..volts.size {
    for j in i + 1..volts.size {
      for k in j + 1..volts.size {
        set = [volts[0], volts[i], volts[j], volts[k]].sorted()
        if set[3] - set[0] > tolerance { continue }
        rest = volts[1..i] + volts[i + 1..j] + volts[j + 1..k] + volts[k + 1..]
        most = max(most, 1 + most_sets(rest, tolerance))
      }
    }
  }

  most
}

test "picking one grade's sets in turn makes as many as there can be" (offsets: [u8; 12]) {
  var pool = pool_of(offsets.map(offset => (Grade.a, Volts(100 + Int(offset) % 30))))
  possible = most_sets(pool.map(sensor => Int(sensor.volts)), 8)
  var made = 0
  while pick_set(pool, 8) is some(set) {
    pool.retain(sensor => not set.has(sensor))
    made += 1
  }

  expect made == possible and pool.size == 12 - 4 * made
}

fn partner_serials(sensors: [(Grade, Volts)], staying: [Volts]) -> List<Text>? {
  picked = try pick_partners(pool_of(sensors), staying, 4 - staying.size, 10)
  picked.map(sensor => sensor.serial).sorted()
}

test partner_serials {
  [(:a, 100), (:b, 110)], [100, 100, 100]      => ["S1"]
  [(:b, 91), (:b, 102)], [100, 100, 100]       => ["S1"]
  [(:b, 102), (:b, 98)], [100, 100, 100]       => ["S0"]
  [(:b, 111), (:b, 89)], [100, 100, 100]       => none
  [(:b, 94), (:b, 106)], [100, 100]            => none
  [(:b, 97), (:b, 108), (:b, 109)], [100, 100] => ["S1", "S2"]
  [(:b, 105)], [100, 105, 111]                 => none
}

// Returns the sum of the ranks and the spread, for every way to bring `have` up to four sensors.
fn all_ways(pool: [Sensor], have: [Volts], ranks: Int) -> List<(Int, Int)> {
  if have.size == 4 { return [(ranks, have.sorted()[3] - have.sorted()[0])] }
  var ways = List<(Int, Int)>()
  for i, sensor in pool {
    ways += all_ways(pool[i + 1..], have + [sensor.volts], ranks + sensor.grade.rank)
  }

  ways
}

test "no other set has lower grades" (seed: Int) {
  var rng = random.new(seed)
  pool = pool_of(
    List.filled_by(
      rng.below(13),
      _ => ([Grade.a, :b, :c][rng.below(3)], Volts(rng.between(90, 112))),
    )
  )
  tolerance = Tolerance(rng.below(14))
  lowest = all_ways(pool, [], 0).filter(way => way.1 <= tolerance).map(way => way.0).min()
  expect pick_set(pool, tolerance).map(set => set.sum(sensor => sensor.grade.rank)) == lowest
}

test "no other partners have lower grades, or the same grades and closer voltages" (seed: Int) {
  var rng = random.new(seed)
  staying = List.filled_by(rng.below(4), _ => Volts(rng.between(100, 106)))
  pool = pool_of(
    List.filled_by(rng.below(12), _ => ([Grade.a, :b][rng.below(2)], Volts(rng.between(90, 116))))
  )
  tolerance = Tolerance(rng.below(14))
  best = all_ways(pool, staying, 0).filter(way => way.1 <= tolerance).min()
  picked = pick_partners(pool, staying, 4 - staying.size, tolerance) else []
  expect all_ways(pool.filter(sensor => picked.has(sensor)), staying, 0).first() == best
}
