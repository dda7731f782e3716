// The shapes in the drawing of a disc. The beam is at the origin, and angles are in degrees,
// clockwise from the top.
import ../rules/kinds { Ring, ring_of }

pub const supports_per_disc = 8

const wedge = 360.0 / F64(supports_per_disc)
const beam_radius = 46.0
const ring_width = 60.0
const gap = 1.5

// A part of a ring, between two radii and two angles.
pub data Sector { near: F64, far: F64, from: F64, to: F64 }

// Returns where a module goes. The first support points straight up.
pub fn cell(support: Int, slot: Size) -> Sector {
  ring = ring_of(slot)
  slots = List.filled_by(kinds.Kind.support.slot_count(), i => i).filter(i => ring_of(i) == ring)
  width = wedge / F64(slots.size)
  from = start_of(support) + width * F64(slot - slots[0])
  near = beam_radius + ring_width * F64(Int(ring))
  Sector { near, far: near + ring_width, from, to: from + width }
}

// Returns the band outside a support's modules, which has its name.
pub fn rim(support: Int) -> Sector {
  near = beam_radius + ring_width * F64(Ring.all.size)
  Sector { near, far: near + 24.0, from: start_of(support), to: start_of(support) + wedge }
}

fn start_of(support: Int) -> F64 { wedge * (F64(support) - 0.5) }

fn point(radius: F64, degrees: F64) -> (F64, F64) {
  (radius * degrees.to_radians().sin(), -radius * degrees.to_radians().cos())
}

pub fn Sector.middle(self) -> (F64, F64) { point((@near + @far) / 2.0, (@from + @to) / 2.0) }

// Returns how far to turn a label so that it follows the ring and isn't upside down.
pub fn Sector.slant(self) -> F64 {
  angle = (@from + @to) / 2.0
  if 90.0 < angle < 270.0 { angle - 180.0 } else { angle }
}

// Returns the sector's outline, drawn in a little so that neighbors are evenly apart.
pub fn Sector.path(self) -> Text {
  (near, far) = (@near + gap, @far - gap)
  (near_from, near_to) = @corners(near)
  (far_from, far_to) = @corners(far)
  "M{far_from} A{far} {far} 0 0 1 {far_to} L{near_to} A{near} {near} 0 0 0 {near_from} Z"
}

fn Sector.corners(self, radius: F64) -> (Text, Text) {
  inset = (gap / radius).to_degrees()
  (written(point(radius, @from + inset)), written(point(radius, @to - inset)))
}

fn written(at: (F64, F64)) -> Text { "{at.0.to_fixed(1)} {at.1.to_fixed(1)}" }

expect cell(0, 0) == Sector { near: 46.0, far: 106.0, from: -22.5, to: 22.5 }
expect cell(2, 5) == Sector { near: 166.0, far: 226.0, from: 97.5, to: 112.5 }
