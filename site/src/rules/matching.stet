// A module's sensors share one bias line, so they have to work at about the same voltage.
import ./grades { Grade }
import ./kinds { sensors_per_module }
import ./test_results { Volts }

// How many volts apart a module's sensors may be.
pub type Tolerance = Int where 0 <= it <= 50

pub data Sensor { key serial: Text, grade: Grade, volts: Volts }

pub fn spread(voltages: [Volts]) -> Int {
  claim every tolerance: Tolerance { (result <= tolerance) == are_within(voltages, tolerance) }

  (voltages.max() else 0) - (voltages.min() else 0)
}

pub spec fn are_within(voltages: [Volts], tolerance: Int) -> Bool {
  every one in voltages {
    every other in voltages { one - other <= tolerance }
  }
}

// Picks the matching set that uses up the lowest grades. Of equal sets it takes the one at the
// lowest voltage, since working in from one end leaves the most sets to be made from the rest.
pub fn pick_set(pool: [Sensor], tolerance: Tolerance) -> List<Sensor>? {
  claim if result is some(set) { is_matched(set, pool, tolerance) }
  claim (result is none) == every lowest in pool {
    in_reach(pool, lowest.volts, tolerance).size < sensors_per_module
  }

  lowest_rank = pool.map(sensor => sensor.grade.rank).min() else return none
  var best: List<Sensor>? = none
  starts = pool.map(sensor => sensor.volts).sorted()
  for at, from in starts {
    invariant if best is some(set) {
      is_matched(set, pool, tolerance) and any i in 0..at {
        in_reach(pool, starts[i], tolerance).size >= sensors_per_module
      }
    } else {
      every i in 0..at {
        in_reach(pool, starts[i], tolerance).size < sensors_per_module
      }
    }

    if at > 0 and starts[at - 1] == from { continue }
    set = cheapest_set(pool, from, tolerance) else continue
    if cost(set) == lowest_rank * sensors_per_module { return set }  // No set can be cheaper.
    if best is some(other) and cost(other) <= cost(set) { continue }
    best = set
  }

  best
}

pub spec fn is_matched(set: [Sensor], pool: [Sensor], tolerance: Int) -> Bool {
  set.size == 4 and takes_each_once(set, pool) and every one in set {
    pool.has(one) and every other in set { one.volts - other.volts <= tolerance }
  }
}

// No sensor is picked more often than it's in the pool.
pub spec fn takes_each_once(picked: [Sensor], pool: [Sensor]) -> Bool {
  every serial: Text { times_in(picked, serial) <= times_in(pool, serial) }
}

pub spec fn times_in(sensors: [Sensor], serial: Text) -> Int {
  sensors.count(it => it.serial == serial)
}

// Picks `count` sensors to go with those that are `staying` in a module. It takes the lowest
// grades, then the closest voltages, and then the first serials.
pub fn pick_partners(
  pool: [Sensor],
  staying: [Volts],
  count: Size,
  tolerance: Tolerance,
) -> List<Sensor>? {
  claim if result is some(picked) { are_partners(picked, pool, staying, count, tolerance) }

  // Once the lowest voltage is settled, only a sensor above all those that stay widens the spread.
  highest = staying.max() else 1
  ranked = pool.sorted_by(it => (it.grade.rank, max(it.volts, highest), it.serial[..]))
  prove takes_each_once(ranked, pool)
  var options = List<List<Sensor>>()
  for from in Set.of(pool.map(sensor => sensor.volts) + staying) {
    if not staying.all(volts => from <= volts <= from + tolerance) { continue }
    near = in_reach(ranked, from, tolerance)
    if near.size < count { continue }
    prove are_partners(near[..count], pool, staying, count, tolerance)
    options.push(near[..count])
  }

  options.min_by(
    set => (cost(set), spread(set.map(it => it.volts) + staying), set.map(it => it.serial))
  )
}

spec fn are_partners(
  picked: [Sensor],
  pool: [Sensor],
  staying: [Volts],
  count: Int,
  tolerance: Int,
) -> Bool {
  voltages = picked.map(sensor => sensor.volts) + staying
  picked.size == count
    and takes_each_once(picked, pool)
    and picked.all(sensor => pool.has(sensor))
    and every one in voltages {
      every other in voltages { one - other <= tolerance }
    }
}

pub fn in_reach(pool: [Sensor], from: Volts, tolerance: Tolerance) -> List<Sensor> {
  claim takes_each_once(result, pool)

  pool.filter(sensor => from <= sensor.volts <= from + tolerance)
}

fn cheapest_set(pool: [Sensor], from: Volts, tolerance: Tolerance) -> List<Sensor>? {
  claim if result is some(set) { is_matched(set, pool, tolerance) }
  claim (result is none) == (in_reach(pool, from, tolerance).size < sensors_per_module)

  var set = in_reach(pool, from, tolerance)
  if set.size < sensors_per_module { return none }
  set.sort_by(sensor => (sensor.grade.rank, sensor.volts))
  set.truncate(sensors_per_module)
  set
}

fn cost(set: [Sensor]) -> Int { set.sum(sensor => sensor.grade.rank) }
