// An example workshop, two months into a build. It's made by doing real jobs, so it keeps the
// rules.
import random
import time
import ./criteria
import ./grades { Figure, Grade, Reading }
import ./grading { own_grade }
import ./kinds { Kind }
import ./logbook { Job, Logbook }
import ./parts { Stamp }
import ./planning
import ./test_results { TestResult, Volts }

const technicians: List<Text> = ["Amara", "Jonas", "Mei", "Tomás"]

// The grades that a delivery's parts are drawn from.
const usual_yield: List<Grade> = [
  :a, :a, :a, :a, :b, :b, :b, :b, :b, :b, :c, :c, :c, :c, :c, :c, :c, :failed,
]

type Story { book: Logbook, rng: random.Rng, now: Moment }

pub fn workshop() -> Logbook {
  start = time.parse("2026-10-14T08:30:00Z") else panic("that's a moment")
  var story = Story { book: Logbook(), rng: random.new(11), now: start }
  story.tell() catch _ { panic("the example breaks a rule") }
  story.book
}

fn Story.tell(edit self) {
  @take_delivery("W2611", supports: 3, modules: 21, volts: 335)
  @build_and_mount(18)
  @take_delivery("W2614", supports: 3, modules: 16, volts: 360)
  @build_and_mount(14)
  @take_delivery("W2620", supports: 2, modules: 15, volts: 330)
  @build_and_mount(3)
  for module in @build(3)[..2] { @test(module, :a) }
  for _ in 0..4 { _ = @add(:sensor, "W2623") }

  @retest_sensor("SUP-005", 0, 1.84, "Crept up during the long-term bias test.")
  @retest_sensor("SUP-002", 1, 8.7, "Early breakdown after thermal cycling.")
}

fn Story.run(edit self, job: Job) {
  @now += 1m * @rng.between(1, 5)
  if @now.ms() / 1h.ms() % 24 >= 17 { @now += 15h }  // They go home for the night.
  by = technicians[@now.ms() / 3h.ms() % technicians.size]
  @book = replace(edit @book, Logbook()).after([job], Stamp { at: @now, by })
}

fn Story.add(edit self, kind: Kind, batch: Str) -> Text {
  serial = @book.register.next_serial(kind)
  @run(:add(serial, kind, batch))
  serial
}

fn Story.test(edit self, serial: Str, grade: Grade, volts: Volts? = none) {
  limits = criteria.standard.of(@book.register.part(serial).kind)[0].limits
  (low, high) = match grade {
    :a => (limits.a.units * 6 / 10, limits.a.units)
    :b => (limits.a.units, limits.b.units)
    :c => (limits.b.units, limits.c.units)
    :failed | :pending => (limits.c.units, limits.c.units * 2)
  }

  step = if high > 10_000 { 100 } else { 1 }  // A reading in the hundreds has no decimals.
  reading = Reading(Figure.units(@rng.between(low + 1, high).ceil_div(step) * step))
  @run(:record(serial, TestResult { readings: [(0, reading)], volts }))
}

fn Story.take_delivery(edit self, batch: Str, supports: Int, modules: Int, volts: Int) {
  @now += 24h * 12
  for _ in 0..supports { _ = @add(:support, "") }
  for kind in [Kind.sensor, :readout, :power] {
    is_sensor = kind == :sensor
    count = if is_sensor { modules * kinds.sensors_per_module } else { modules + 4 }
    for _ in 0..count {
      serial = @add(kind, if is_sensor { batch } else { "{kind.prefix}{batch[1..]}" })
      grade = usual_yield[@rng.below(usual_yield.size)]
      own_volts = volts + @rng.between(-14, 14) + @rng.between(-14, 14)
      @test(serial, grade, if is_sensor { Volts(own_volts) } else { none })
    }
  }
}

fn Story.build(edit self, count: Int) -> List<Text> {
  @now += 24h * 5
  var built = List<Text>()
  for kit in planning.plan(@book.register, 10).kits {
    (some(ring), some(readout), some(power)) = (kit.ring, kit.readout, kit.power) else continue

    // They know that more supports are coming, whose inner positions will need these sensors.
    if ring == :outer and kit.sensors.all(sensor => sensor.grade == :a) { continue }
    if built.size == count { break }
    serial = @book.register.next_serial(:module)
    @run(:build(serial, kit.sensors.map(sensor => sensor.serial) + [readout, power]))
    built.push(serial)
  }

  built
}

fn Story.build_and_mount(edit self, count: Int) {
  for module in @build(count) { @test(module, :a) }
  for placement in planning.plan(@book.register, 10).placements {
    @run(:fit(placement.module, placement.position.support, placement.position.slot))
  }

  for support in planning.supports(@book.register) {
    if not support.slots.has(none) and own_grade(support, @book.register.criteria) == :pending {
      @test(support.serial, :a)
    }
  }
}

fn Story.retest_sensor(edit self, support: Str, slot: Size, reading: Reading, note: Str) {
  module = @book.register.parts_in(support)[slot]
  sensor = copy @book.register.part(@book.register.parts_in(module)[2])
  @now += 24h
  @run(:record(sensor.serial, TestResult { readings: [(0, reading)], volts: sensor.volts(), note }))
}
