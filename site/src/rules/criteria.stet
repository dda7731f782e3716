// What each kind of part is graded by. Each register has its own.
import ./grades { Limits }
import ./kinds { Kind }

// A measurement that a kind of part is graded by. Readings name it by its `id`, so they stay with
// it when it's renamed, or when another is removed.
pub data Measurement {
  key id: Int,
  name: Text,
  unit: Text,
  limits: Limits,
  is_required: Bool = true,
}

pub const most_measurements = 4

pub type Flaw = too_many | blank_name | same_name(Text) | none_required

pub fn flaw_of(measurements: [Measurement]) -> Flaw? {
  claim (result is none)
    == (1 <= measurements.size <= 4
      and measurements.any(it => it.is_required)
      and measurements.all(it => not it.name.is_blank())
      and measurements.all_distinct(it => it.name.upper_ascii()))

  if measurements.size > most_measurements { return :too_many }
  if measurements.any(it => it.name.is_blank()) { return :blank_name }
  for at, measurement in measurements {
    if measurements[..at].any(it => it.name.upper_ascii() == measurement.name.upper_ascii()) {
      return :same_name(measurement.name)
    }
  }

  if measurements.any(it => it.is_required) { none } else { :none_required }
}

// One kind's measurements, in the order that they were added.
pub type Measurements = List<Measurement> where flaw_of(it) is none and are_in_order(it)

fn are_in_order(measurements: [Measurement]) -> Bool {
  for later in 0..measurements.size {
    if measurements[..later].any(it => it.id >= measurements[later].id) { return false }
  }

  true
}

pub data Criteria {
  sensor: Measurements,
  readout: Measurements,
  power: Measurements,
  module: Measurements,
  support: Measurements,
}

pub fn Criteria.of(self, kind: Kind) -> edit Measurements {
  match kind {
    :sensor => @sensor
    :readout => @readout
    :power => @power
    :module => @module
    :support => @support
  }
}

// Ids are left out, since two registers may have come to the same measurements in different ways.
pub fn Criteria.differs_from(self, other: Criteria) -> Bool {
  Kind.all.any(kind => without_ids(@of(kind)) != without_ids(other.of(kind)))
}

fn without_ids(measurements: [Measurement]) -> List<Measurement> {
  measurements.map(it => Measurement { ..it, id: 0 })
}

// A register starts with these, as does one that was saved before registers had criteria.
pub const standard = Criteria {
  sensor: just("Leakage current", "µA", Limits { a: 1, b: 2.5, c: 5 }),
  readout: just("Dead channels", "%", Limits { a: 0.1, b: 0.5, c: 1 }),
  power: just("Output ripple", "mV", Limits { a: 10, b: 20, c: 35 }),
  module: just("Noise", "e⁻", Limits { a: 700, b: 850, c: 1000 }),
  support: just("Temperature rise", "K", Limits { a: 5, b: 8, c: 12 }),
}

fn just(name: Str, unit: Str, limits: Limits) -> Measurements {
  [Measurement { id: 0, name, unit, limits }]
}
