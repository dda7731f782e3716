// The detector's design: the kinds of part, and what goes in each slot.
import ./grades { Grade }

// `depth` is how many layers of parts there are inside one.
pub table Kind | label: Str      | noun: Str       | prefix: Str | depth: Size | is_glued: Bool {
  sensor       | "Sensor"        | "sensor"        | "S"         | 0           | true
  readout      | "Readout board" | "readout board" | "RB"        | 0           | true
  power        | "Power board"   | "power board"   | "PB"        | 0           | false
  module       | "Module"        | "module"        | "M"         | 1           | false
  support      | "Support"       | "support"       | "SUP"       | 2           | false
}

pub fn Kind.is_assembly(self) -> Bool { @depth > 0 }

// A support is a wedge that points at the beam. Radiation is fiercest there, so the nearer a ring
// is, the better the grade that it needs.
pub table Ring | label: Str | needs: Grade {
  inner        | "Inner"    | :a
  middle       | "Middle"   | :b
  outer        | "Outer"    | :c
}

pub table ring_of(slot: Size) -> Ring {
  0     => :inner
  1..=2 => :middle
  else  => :outer
}

pub const sensors_per_module = 4
pub const readout_slot = 4
pub const power_slot = 5

// A module has its sensors and two boards, and a support has one, two and three modules in its
// rings.
pub fn Kind.slot_count(self) -> Size {
  if @is_assembly() { 6 } else { 0 }
}

// Returns the kind of part that goes in a slot, or none if there's no such slot.
pub fn Kind.takes(self, slot: Size) -> Kind? {
  claim (result is not none) == (slot < @slot_count())
  claim if result is some(inner) { inner.depth + 1 == @depth }

  if slot >= @slot_count() { return none }
  if self is :support { return :module }
  if slot < sensors_per_module { return :sensor }
  if slot == readout_slot { :readout } else { :power }
}

pub fn Kind.slot_name(self, slot: Size) -> Text {
  match @takes(slot) {
    some(:module) => "{ring_of(slot).label} position {slot + 1}"
    some(:sensor) => "Sensor {slot + 1}"
    some(board) => board.label
    none => "Slot {slot + 1}"
  }
}
