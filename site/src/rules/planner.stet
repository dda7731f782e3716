// Hands out the stock. A Planner moves parts from its `shelf` into the plan that it has `made`.
//
// `serve` is called for each ring, from the inside out, and has four steps:
// 1. `hold_parts` holds parts for the mounted modules that stock can complete. The positions that
//    need another module are then the open ones.
// 2. `offer_modules` gives each open position a module from stock, if one will do.
// 3. `make_kits` matches sets of sensors, with their boards, for the rest.
// 4. `set_boards_aside` keeps boards for the positions that are still short.
//
// Last, `make_spares` makes sets of the sensors that are left. The type is below that code, with
// the claims that say why it's right.
import ./grades { Grade }
import ./grading { is_failed_support }
import ./job_rules { is_ready }
import ./kinds { Ring }
import ./leftovers { alike_count, has_no_new_set, has_no_set_for }
import ./matching { Sensor, Tolerance }
import ./plan_rules {
  are_the_open_positions, are_the_positions, awaits_test, borrows_only_the_next_grade, goes_within,
  had_its_turn, has_failed_support, has_open_positions, has_positions, is_lowest_left, is_open,
  is_position, is_sound_hold, is_sound_kit, is_true_count, is_usable, is_used_within,
  offers_are_sound, offers_at, offers_in, offers_lowest_grades, parts_are_sound, ring_at,
  saves_best_boards, saves_best_sensors, serves_nothing_twice, stops_before, times_promised,
  turn_of_hold, turn_of_offer, will_do,
}
import ./planning { Hold, Kit, Outlook, Placement, Plan, Position, positions, prospect }
import ./register { Parts, Register }
import ./shelf { Shelf, shelf_of, take_cheapest }
import ./shelf_rules { has_item, is_true_to, times_on }

pub fn Planner.new(register: Register, tolerance: Tolerance) -> Planner {
  Planner { register, tolerance, shelf: shelf_of(register) }
}

pub fn Planner.serve(edit self, ring: Ring) {
  proved require @has_served_only(Int(ring))
  claim @has_served_only(Int(ring) + 1)

  proof nothing_comes_early(@made, @register.parts, ring)
  all = positions(@register, ring)
  var open = @hold_parts(all, ring)

  // Sound supports come first, and a module that has to be swapped comes before an empty position.
  open.sort_by(position => (is_on_failed_support(@register, position), position.occupant is none))
  prove are_the_open_positions(open, @register, @made.holds, ring)
  prove has_positions(@register.parts, ring, all.size)
    and has_open_positions(@register, @made.holds, ring, open.size)
  built = @offer_modules(open, ring)
  matched = @make_kits(open.size - built, ring)
  short = open.size - built - matched
  @set_boards_aside(short, ring)
  @made.outlooks.push(Outlook { ring, mounted: all.size - open.size, built, matched, short })
}

// Holds parts for the mounted modules that stock can complete, and returns the positions that need
// another module.
fn Planner.hold_parts(edit self, all: [Position], ring: Ring) -> List<Position> {
  proved require @has_served_only(Int(ring)) and are_the_positions(all, @register.parts, ring)
  claim are_the_open_positions(result, @register, @made.holds, ring)

  proof nothing_comes_early(@made, @register.parts, ring)
  proof a_module_has_one_position(@register)
  var open = List<Position>()
  for at, position in all {
    invariant every it: Position {
      open.count_of(it) == Int(all[..at].has(it) and is_open(@register, @made.holds, it))
    }

    invariant every hold in @made.holds {
      turn_of_hold(@register.parts, hold) < Int(ring)
        or any i in 0..at { all[i].occupant == hold.module }
    }

    prove all.count_of(position) == 1 and not all[..at].has(position)
    prove every i in 0..at { is_position(@register.parts, all[i]) and all[i] != position }
    prove every i in 0..at {
      position.occupant is none or all[i].occupant != position.occupant
    }

    if not @hold_for(position, ring) { open.push(position) }
  }

  open
}

// Returns whether the position's module counts as mounted, and holds any parts that it lacks.
fn Planner.hold_for(edit self, position: Position, ring: Ring) -> Bool {
  proved require @is_serving(ring)
    and is_position(@register.parts, position)
    and ring_at(position) == ring
  proved require offers_at(@made, position) == 0
    and every hold in @made.holds { position.occupant != hold.module }
  claim result == not is_open(@register, @made.holds, position)
  claim every it: Position {
    it == position or is_open(@register, @made.holds, it) == is_open(@register, old @made.holds, it)
  }

  claim every hold in @made.holds {
    old @made.holds.has(hold) or position.occupant == hold.module
  }

  module = position.occupant else return false
  proof a_module_has_one_position(@register)
  if not prospect(@register, module).meets(ring.needs) { return false }
  parts = @shelf.parts_for(@register, module, ring.needs, @best_allowed(ring), @tolerance)
    else return false
  if parts.is_empty() { return true }
  prove is_sound_hold(@register, Hold { module, parts }, @tolerance)
  @shelf.remove(parts)
  @made.holds.push(Hold { module, parts })
  prove every it: Position {
    it == position or is_open(@register, @made.holds, it) == is_open(@register, old @made.holds, it)
  }

  true
}

// Finds a module in stock for each position in turn, and returns how many got one.
fn Planner.offer_modules(edit self, open: [Position], ring: Ring) -> Int {
  proved require @is_serving(ring) and are_the_open_positions(open, @register, @made.holds, ring)
  proved require every it: Position {
    if ring_at(it) == ring { offers_at(@made, it) == 0 }
  }

  proved require @made.kept.all(it => turn_of_offer(it) < Int(ring))
  proved require every later in 0..open.size {
    every earlier in 0..later {
      if has_failed_support(@register, open[earlier]) { has_failed_support(@register, open[later]) }
    }
  }

  claim every position in open { had_its_turn(@made, @register, position) }
  claim 0 <= result <= open.size and offers_in(@made, ring) == offers_in(old @made, ring) + result

  var found = 0
  for at, position in open {
    invariant every i in 0..at { had_its_turn(@made, @register, open[i]) }
    invariant @made.kept.all(it => turn_of_offer(it) < Int(ring))
      or any i in 0..at { has_failed_support(@register, open[i]) }
    invariant 0 <= found <= at and offers_in(@made, ring) == offers_in(old @made, ring) + found
    invariant every it: Position {
      open[..at].has(it) or offers_at(@made, it) == offers_at(old @made, it)
    }

    prove open.count_of(position) == 1 and not open[..at].has(position)
    if @offer_module(position, ring) { found += 1 }
  }

  found
}

fn Planner.offer_module(edit self, position: Position, ring: Ring) -> Bool {
  proved require @is_serving(ring) and ring_at(position) == ring
  proved require is_open(@register, @made.holds, position) and offers_at(@made, position) == 0
  proved require has_failed_support(@register, position)
    or @made.kept.all(it => turn_of_offer(it) < Int(ring))
  claim had_its_turn(@made, @register, position)
  claim every it: Position {
    if had_its_turn(old @made, @register, it) { had_its_turn(@made, @register, it) }
  }

  claim has_failed_support(@register, position) or @made.kept == old @made.kept
  claim every it: Ring {
    offers_in(@made, it) == offers_in(old @made, it) + Int(result and it == ring)
  }

  claim every it: Position {
    it == position or offers_at(@made, it) == offers_at(old @made, it)
  }

  if take_cheapest(edit @shelf.tested_modules, ring.needs) is some(module) {
    // This step keeps the search short.
    prove is_lowest_left(@made, @register, Placement { module, position })
    if is_on_failed_support(@register, position) {
      @made.kept.push(Placement { module, position })
    } else {
      @made.placements.push(Placement { module, position })
    }
  } else {
    module = take_cheapest(edit @shelf.untested_modules, ring.needs) else return false
    @made.awaited.push(Placement { module, position })
  }

  true
}

// Makes up to `wanted` kits for a ring, and returns how many it made.
fn Planner.make_kits(edit self, wanted: Int, ring: Ring) -> Int {
  proved require @is_serving(ring)
  claim result >= wanted or has_no_set_for(@shelf.sensors, ring, @tolerance)
  claim 0 <= result <= max(wanted, 0)
  claim @made.kits.count(kit => kit.ring == ring)
    == old @made.kits.count(kit => kit.ring == ring) + result

  var count = 0
  while count < wanted and @make_kit(ring) {
    invariant @made.kits.count(kit => kit.ring == ring)
      == old @made.kits.count(kit => kit.ring == ring) + count

    count += 1
  }

  count
}

fn Planner.make_kit(edit self, ring: Ring) -> Bool {
  proved require @is_serving(ring)
  claim result or has_no_set_for(@shelf.sensors, ring, @tolerance)

  sensors = @shelf.take_set_for(ring, @best_allowed(ring), @tolerance) else return false
  (readout, power) = @shelf.take_boards(ring.needs)
  kit = Kit { ring, sensors, readout, power }
  prove is_sound_kit(@register, kit, @tolerance)
  @made.kits.push(kit)
  true
}

// The boards are set aside even if there are no sensors to go with them yet.
fn Planner.set_boards_aside(edit self, short: Int, ring: Ring) {
  proved require @is_serving(ring) and short >= 0
  claim @made.set_aside.count(kit => kit.ring == ring)
    == old @made.set_aside.count(kit => kit.ring == ring) + short

  for at in 0..short {
    invariant @made.set_aside.count(kit => kit.ring == ring)
      == old @made.set_aside.count(kit => kit.ring == ring) + at

    @set_pair_aside(ring)
  }
}

fn Planner.set_pair_aside(edit self, ring: Ring) {
  proved require @is_serving(ring)
  claim @made.set_aside.count(kit => kit.ring == ring)
    == old @made.set_aside.count(kit => kit.ring == ring) + 1

  (readout, power) = @shelf.take_boards(ring.needs)
  @made.set_aside.push(Kit { ring, sensors: [], readout, power })
}

pub fn Planner.make_spares(edit self) {
  proved require @made.outlooks.size == Ring.all.size
  claim has_no_set_for(@shelf.sensors, :outer, @tolerance)

  for at, ring in Ring.all {
    while @make_spare(ring.needs) {
      invariant at == 0 or has_no_set_for(@shelf.sensors, Ring.all[at - 1], @tolerance)
    }
  }
}

// Returns false if there's no set left of this grade.
fn Planner.make_spare(edit self, grade: Grade) -> Bool {
  proved require @made.outlooks.size == Ring.all.size and grade.is_pass()
  claim has_no_new_set(old @shelf.sensors, @shelf.sensors, @tolerance)
  claim result or every it in @shelf.sensors {
    it.grade != grade or alike_count(@shelf.sensors, it, @tolerance) < 4
  }

  sensors = @shelf.take_set(grade, grade, @tolerance) else return false
  (readout, power) = @shelf.take_boards(grade)
  kit = Kit { ring: none, sensors, readout, power }
  prove is_sound_kit(@register, kit, @tolerance)
  @made.kits.push(kit)
  true
}

// Glue is for good, so a set or a repair borrows sensors only from the next ring in, and only once
// that ring has all that it needs.
fn Planner.best_allowed(self, ring: Ring) -> Grade {
  proved require @is_serving(ring)
  claim result.meets(ring.needs) and (ring != :outer or result != :a)
  claim every it in @made.outlooks { it.short <= 0 or not result.meets(it.ring.needs) }

  if @made.outlooks.last() is some(inside) and inside.short == 0 {
    inside.ring.needs
  } else {
    ring.needs
  }
}

fn is_on_failed_support(register: Register, position: Position) -> Bool {
  register.parts.get(position.support) is some(support)
    and is_failed_support(support, register.criteria)
}

// The claims are what has to hold along the way, so each step above keeps them, including any
// that's added later. There's an outlook for each ring that has been served, so
// `@made.outlooks.size` is the turn that's under way. The top of plan_rules.stet explains turns.
pub type Planner {
  pub readonly register: read Register,
  pub readonly tolerance: Tolerance,
  pub readonly shelf: Shelf,
  pub readonly made: Plan = Plan {},
}
  // The shelf is right about the stock. A part is on it or promised, and never both.
  claim is_true_to(@shelf, @register)
  claim every serial: Text {
    times_promised(@made, serial) + times_on(@shelf, serial) <= 1
  }
  // A part leaves the shelf only by being promised, in a turn that has begun.
  claim every it: Text {
    if is_ready(@register, it, :module) {
      has_item(@shelf.tested_modules, it)
        or goes_within(@made.placements, it, @made.outlooks.size)
        or goes_within(@made.kept, it, @made.outlooks.size)
    }
  }
  claim every it: Text {
    if awaits_test(@register, it) {
      has_item(@shelf.untested_modules, it) or goes_within(@made.awaited, it, @made.outlooks.size)
    }
  }
  claim every it: Sensor {
    if is_usable(@register, it) {
      @shelf.sensors.has(it)
        or is_used_within(@made, @register.parts, it.serial, @made.outlooks.size)
    }
  }
  claim every it: Text {
    if will_do(@register, it, :readout, :c) {
      has_item(@shelf.readouts, it)
        or is_used_within(@made, @register.parts, it, @made.outlooks.size)
    }
  }
  claim every it: Text {
    if will_do(@register, it, :power, :c) {
      has_item(@shelf.powers, it) or is_used_within(@made, @register.parts, it, @made.outlooks.size)
    }
  }
  // What's promised is good enough for its ring, and no position is served twice.
  claim offers_are_sound(@made, @register)
  claim parts_are_sound(@made, @register, @tolerance)
  claim serves_nothing_twice(@made, @register)
  // No ring is served early. Each that has been served has true counts, and has missed no module
  // or set that was left for it.
  claim stops_before(@made, @register.parts, @made.outlooks.size + 1)
  claim every at, it in @made.outlooks {
    Int(it.ring) == at and is_true_count(it, @made, @register)
  }
  claim every it: Position {
    if Int(ring_at(it)) < @made.outlooks.size and is_open(@register, @made.holds, it) {
      had_its_turn(@made, @register, it)
    }
  }
  claim every it in @made.outlooks {
    it.short <= 0 or has_no_set_for(@shelf.sensors, it.ring, @tolerance)
  }
  // The best grades are saved for the inner rings.
  claim offers_lowest_grades(@made, @register)
  claim saves_best_sensors(@made, @register)
  claim borrows_only_the_next_grade(@made, @register)
  claim saves_best_boards(@made, @register)

pub spec fn Planner.is_serving(self, ring: Ring) -> Bool { @made.outlooks.size == Int(ring) }

pub spec fn Planner.has_served_only(self, count: Int) -> Bool {
  @made.outlooks.size == count and stops_before(@made, @register.parts, count)
}

proof fn nothing_comes_early(made: Plan, all: Parts, ring: Ring) {
  require stops_before(made, all, Int(ring))
  claim offers_in(made, ring) == 0 and made.kits.count(kit => kit.ring == ring) == 0
  claim made.set_aside.count(kit => kit.ring == ring) == 0
  claim every position: Position {
    if ring_at(position) == ring { offers_at(made, position) == 0 }
  }
}

proof fn a_module_has_one_position(register: Register) {
  claim every it: Position {
    if is_position(register.parts, it) and it.occupant is some(module) {
      register.parts.get(module) is some(part)
        and part.kind == :module
        and part.place == :fitted(it.support, it.slot)
    }
  }
}
