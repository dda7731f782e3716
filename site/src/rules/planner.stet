// Makes a plan, one ring at a time. What has to hold along the way is claimed on the Planner, so
// each step keeps it, including any that's added later.
import ./grades { Grade }
import ./kinds { Ring, ring_of }
import ./leftovers { has_no_set_for }
import ./matching { Tolerance }
import ./plan_rules {
  has_failed_support, is_position, is_sound_hold, is_sound_kit, no_spare_is_needed,
  offers_are_sound, parts_are_sound, ring_at, times_promised,
}
import ./planning { Hold, Kit, Outlook, Placement, Plan, Position, positions, prospect }
import ./register { Parts, Register }
import ./shelf { Shelf, is_true_to, shelf_of, take_cheapest, times_on }

pub type Planner {
  pub readonly register: read Register,
  pub readonly tolerance: Tolerance,
  pub readonly shelf: Shelf,
  pub readonly made: Plan = Plan {},
}
  // A part is on the shelf or promised, and never both.
  claim every serial: Text {
    times_promised(@made, serial) + times_on(@shelf, serial) <= 1
  }
  claim is_true_to(@shelf, @register.parts)
  claim offers_are_sound(@made, @register.parts)
  claim parts_are_sound(@made, @register.parts, @tolerance)
  claim every it in @made.outlooks {
    it.short <= 0 or has_no_set_for(@shelf.sensors, it.ring, @tolerance)
  }
  claim @made.outlooks.size >= Ring.all.size or @made.kits.all(kit => kit.ring is not none)
  claim no_spare_is_needed(@made)

pub fn Planner.new(register: Register, tolerance: Tolerance) -> Planner {
  Planner { register, tolerance, shelf: shelf_of(register) }
}

pub fn Planner.serve(edit self, ring: Ring) {
  proved require @is_serving(ring)
  claim @made.outlooks.size == old @made.outlooks.size + 1

  all = positions(@register, ring)
  var open = @hold_parts(all, ring)

  // Sound supports come first, and a module that has to be swapped comes before an empty position.
  open.sort_by(position => (is_on_failed_support(@register, position), position.occupant is none))
  in_stock = @offer_modules(open, ring)
  buildable = @make_kits(open.size - in_stock, ring)
  @made.outlooks.push(Outlook {
    ring,
    filled: all.size - open.size,
    in_stock,
    buildable,
    short: open.size - in_stock - buildable,
  })
}

// The rings are served from the inside out.
pub spec fn Planner.is_serving(self, ring: Ring) -> Bool { @made.outlooks.size == Int(ring) }

// Glue is for good, so a set or a repair borrows sensors only from the next ring in, and only once
// that ring has all that it needs.
fn Planner.best_allowed(self, ring: Ring) -> Grade {
  if @made.outlooks.last() is some(inside) and inside.short == 0 {
    inside.ring.needs
  } else {
    ring.needs
  }
}

// Holds parts for the mounted modules that stock can complete, and returns the positions that need
// another module.
fn Planner.hold_parts(edit self, all: [Position], ring: Ring) -> List<Position> {
  proved require are_in_ring(@register.parts, all, ring)
  claim are_in_ring(@register.parts, result, ring)

  var open = List<Position>()
  for position in all {
    invariant are_in_ring(@register.parts, open, ring)

    if not @hold_for(position, ring) { open.push(position) }
  }

  open
}

// Returns whether the position's module counts as mounted, and holds any parts that it lacks.
fn Planner.hold_for(edit self, position: Position, ring: Ring) -> Bool {
  proved require is_position(@register.parts, position) and ring_at(position) == ring

  module = position.occupant else return false
  prove @register.parts.get(module) is some(part)
    and part.kind == :module
    and part.place == :fitted(position.support, position.slot)
  if not prospect(@register, module).meets(ring.needs) { return false }
  parts = @shelf.parts_for(@register, module, ring.needs, @best_allowed(ring), @tolerance)
    else return false
  if parts.is_empty() { return true }
  prove is_sound_hold(@register.parts, Hold { module, parts }, @tolerance)
  @shelf.remove(parts)
  @made.holds.push(Hold { module, parts })
  true
}

// Finds a module in stock for each position in turn, and returns how many got one.
fn Planner.offer_modules(edit self, open: [Position], ring: Ring) -> Int {
  proved require are_in_ring(@register.parts, open, ring)

  var found = 0
  for position in open {
    if @offer_module(position, ring) { found += 1 }
  }

  found
}

fn Planner.offer_module(edit self, position: Position, ring: Ring) -> Bool {
  proved require is_position(@register.parts, position) and ring_at(position) == ring

  if take_cheapest(edit @shelf.tested_modules, ring.needs) is some(module) {
    if is_on_failed_support(@register, position) {
      @made.kept.push(Placement { module, position })
    } else {
      @made.placements.push(Placement { module, position })
    }
  } else {
    module = take_cheapest(edit @shelf.untested_modules, ring.needs) else return false
    @made.awaited.push(Placement { module, position })
  }

  true
}

// Makes up to `wanted` kits for a ring, and returns how many it made.
fn Planner.make_kits(edit self, wanted: Int, ring: Ring) -> Int {
  proved require @is_serving(ring)
  claim result >= wanted or has_no_set_for(@shelf.sensors, ring, @tolerance)

  var count = 0
  while count < wanted and @make_kit(ring) { count += 1 }

  // The boards are set aside even if there are no sensors to go with them yet.
  for _ in count..wanted { _ = @shelf.take_boards(ring.needs) }
  count
}

fn Planner.make_kit(edit self, ring: Ring) -> Bool {
  proved require @is_serving(ring)
  claim result or has_no_set_for(@shelf.sensors, ring, @tolerance)

  sensors = @shelf.take_set_for(ring, @best_allowed(ring), @tolerance) else return false
  (readout, power) = @shelf.take_boards(ring.needs)
  kit = Kit { ring, sensors, readout, power }
  prove is_sound_kit(@register.parts, kit, @tolerance)
  @made.kits.push(kit)
  true
}

// Returns false if there's no set left of this grade.
pub fn Planner.make_spare(edit self, grade: Grade) -> Bool {
  proved require @made.outlooks.size == Ring.all.size and grade.is_pass()

  sensors = @shelf.take_set(grade, grade, @tolerance) else return false
  (readout, power) = @shelf.take_boards(grade)
  kit = Kit { ring: none, sensors, readout, power }
  prove is_sound_kit(@register.parts, kit, @tolerance)
  @made.kits.push(kit)
  true
}

// Only the support's own test counts, since a failed module fails its support too.
fn is_on_failed_support(register: Register, position: Position) -> Bool {
  register.parts.get(position.support)?.own_grade() == :failed
}

spec fn are_in_ring(all: Parts, listed: [Position], ring: Ring) -> Bool {
  every it in listed { is_position(all, it) and ring_at(it) == ring }
}
