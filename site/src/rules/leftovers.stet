// The terms for the proof that no short ring could use a spare. A spare is four sensors of one
// grade. A ring is short only if no such set is left for it, and taking sensors away never makes
// one.
import ./grades { Grade }
import ./kinds { Ring }
import ./matching { Sensor, Tolerance }

pub spec fn has_no_set_for(sensors: [Sensor], ring: Ring, tolerance: Int) -> Bool {
  every lowest in sensors {
    if lowest.grade.meets(ring.needs) { alike_count(sensors, lowest, tolerance) < 4 }
  }
}

// Counts the sensors of one grade that could be in a set that starts at `lowest`.
pub spec fn alike_count(sensors: [Sensor], lowest: Sensor, tolerance: Int) -> Int {
  sensors.count(
    it => it.grade == lowest.grade and lowest.volts <= it.volts <= lowest.volts + tolerance
  )
}

pub spec fn has_no_new_set(before: [Sensor], after: [Sensor], tolerance: Int) -> Bool {
  every ring: Ring {
    if has_no_set_for(before, ring, tolerance) { has_no_set_for(after, ring, tolerance) }
  }
}

// Given a range of grades, the matcher sees all the sensors that are like one in that range.
pub proof fn alike_are_allowed(
  sensors: [Sensor],
  needed: Grade,
  best: Grade,
  lowest: Sensor,
  tolerance: Tolerance,
) {
  require lowest.grade.meets(needed) and best.meets(lowest.grade)

  spec allowed = sensors.filter(sensor => sensor.grade.meets(needed) and best.meets(sensor.grade))
  spec near = matching.in_reach(allowed, lowest.volts, tolerance).size
  claim alike_count(sensors, lowest, tolerance) <= near
  claim if needed == best { alike_count(sensors, lowest, tolerance) == near }

  if sensors.size > 0 {
    alike_are_allowed(sensors[..sensors.size - 1], needed, best, lowest, tolerance)
  }
}
