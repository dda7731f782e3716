import ./drawn { drawn_workshop }
import ./fixtures { full_support, retest, stamp, stock, stock_module }
import ./test_results { Volts }

// Returns a support with these modules scrapped, and a sensor in stock for each letter of `grades`.
fn workshop(missing: [Text], grades: Str) -> Register {
  var register = full_support()
  for module in missing {
    register.remove(module, stamp.at)
    retest(edit register, module, :failed)
  }

  for i, letter in grades.bytes {
    stock(
      edit register,
      "S{i}",
      :sensor,
      Grade.from_name("{Char(letter)}") else panic("no such grade"),
    )
  }

  register
}

fn kits_of(register: Register) -> List<Text> {
  plan(register, 10).kits.map(
    kit => "{kit.ring?.name else "spare"} {kit.sensors.map(it => Text(it.grade.name)).sorted().join("")}"
  )
}

test "the inner ring gets the best sensors, and what nobody needs makes spares" {
  expect kits_of(workshop(["M1", "M4"], "cabacabcabcb"))
    == ["inner aaaa", "outer cccc", "spare bbbb"]
}

test "a set is topped up only from the next ring in, once that's provided for" {
  expect kits_of(workshop(["M2"], "bbba")) == ["middle abbb"]
  expect kits_of(workshop(["M1", "M2"], "bbba")).is_empty()
  expect kits_of(workshop(["M4"], "ccca")).is_empty()
  expect kits_of(workshop(["M1", "M4"], "ccca")).is_empty()
  expect kits_of(workshop(["M1", "M4"], "cccab")) == ["outer bccc"]
  expect kits_of(workshop(["M2", "M4"], "cccab")).is_empty()
}

const all_six: List<Text> = ["M1", "M2", "M3", "M4", "M5", "M6"]

test "a whole set goes to a ring that's short, and is a spare only after that" {
  expect kits_of(workshop(["M4"], "aaaa")) == ["outer aaaa"]

  six = ["inner", "middle", "middle", "outer", "outer", "outer"].map(ring => "{ring} aaaa")
  register = workshop(all_six, "a".repeat(24))
  expect kits_of(register) == six
  expect plan(register, 10).outlooks.map(it => (it.matched, it.short)) == [(1, 0), (2, 0), (3, 0)]
  expect kits_of(workshop(all_six, "a".repeat(28))) == six + ["spare aaaa"]
}

test "a single grade A sensor doesn't top up an outer set, even if nothing else needs it" {
  register = workshop(all_six, "a".repeat(13) + "ccc")
  expect kits_of(register) == ["inner aaaa", "middle aaaa", "middle aaaa"]
  expect plan(register, 10).outlooks[2].short == 3
}

test "a set that would be a spare comes after the ring's own, with the lowest boards that will do" {
  var register = workshop(["M4", "M5", "M6"], "aaaacccb")
  for i, grade in [Grade.a, :b, :c] {
    stock(edit register, "RB{i}", :readout, grade)
    stock(edit register, "PB{i}", :power, grade)
  }

  expect kits_of(register) == ["outer bccc", "outer aaaa"]
  expect plan(register, 10).kits[1].slots()[4..] == ["RB1", "PB1"]
}

test "a ring's own grade is used up before any is borrowed, and a spare gets boards of its grade" {
  var register = workshop(["M2"], "aaaabbbbcccc")
  for i, grade in [Grade.c, :b, :a, :a] {
    stock(edit register, "RB{i}", :readout, grade)
    stock(edit register, "PB{i}", :power, grade)
  }

  expect kits_of(register) == ["middle bbbb", "spare aaaa", "spare cccc"]
  expect plan(register, 10).kits.map(kit => kit.slots()[4..].map(it => it else "").join(" "))
    == ["RB1 PB1", "RB2 PB2", "RB0 PB0"]
}

test "a kit is no better than its boards" {
  var register = workshop(["M4"], "bbbb")
  stock(edit register, "RB", :readout, :c)
  expect plan(register, 10).kits[0].grade(register) == :c
}

test "a board that the inner ring will need isn't given to the outer one" {
  var register = workshop(["M1", "M4"], "cccc")
  stock(edit register, "RB1", :readout, :a)
  expect plan(register, 10).kits[0].readout is none
  expect plan(register, 10).set_aside
    == [Kit { ring: :inner, sensors: [], readout: "RB1", power: none }]
  stock(edit register, "RB2", :readout, :a)
  expect plan(register, 10).kits[0].readout == "RB2"
}

test "each position gets the lowest grade of module that will do" {
  var register = workshop(["M2", "M4"], "")
  retest(edit register, "M1-S1", :b)
  for grade in [Grade.a, :c] { stock_module(edit register, grade.label, grade) }
  made = plan(register, 10)
  expect made.placements == [
    Placement { module: "A", position: Position { support: "SUP", slot: 0, occupant: "M1" } },
    Placement { module: "C", position: Position { support: "SUP", slot: 3, occupant: none } },
  ]
  expect made.outlooks[1] == Outlook { ring: :middle, mounted: 1, built: 0, matched: 0, short: 1 }
}

test "nothing is suggested for a support that has failed its own test" {
  var register = full_support()
  register.remove("M1", stamp.at)
  expect plan(register, 10).placements.size == 1
  retest(edit register, "SUP", :failed)
  expect plan(register, 10).placements.is_empty()
}

test "a sound support gets a module before a failed one's swap, but not before a ring further in" {
  var register = full_support()
  for module in ["M1", "M2"] { retest(edit register, module, :failed) }
  retest(edit register, "SUP", :failed)
  register.add("TOP", :support)
  for serial in ["A1", "A2"] { stock_module(edit register, serial, :a) }
  stock_module(edit register, "B1", :b)
  made = plan(register, 10)
  expect made.placements.map(it => "{it.module} {it.position.support} {it.position.slot}")
    == ["A1 TOP 0", "B1 TOP 1"]
  expect made.kept.map(it => "{it.module} {it.position.support} {it.position.slot}") == ["A2 SUP 0"]
}

test "a module that's waiting for its test is counted, but not mounted" {
  var register = full_support()
  register.remove("M1", stamp.at)
  register.remove("M1-PB", stamp.at)
  register.fit("M1-PB", "M1", 5, stamp.at)
  made = plan(register, 10)
  expect made.placements.is_empty() and made.outlooks[0].built == 1
  expect made.awaited.map(it => (it.module, it.position.slot)) == [("M1", 0)]
}

// As `workshop`, but these parts have also been taken out of the mounted modules, and are gone.
fn lacking(removed: [Text], missing: [Text], grades: Str) -> Register {
  var register = workshop(missing, grades)
  for part in removed {
    register.remove(part, stamp.at)
    if not register.part(part).is_gone() { register.scrap(part) }
  }

  register
}

fn holds_of(register: Register) -> List<Text> {
  plan(register, 10).holds.map(hold => "{hold.module}: {hold.parts.join(" ")}")
}

test "a waiting module gets the lowest grades, and borrows only what a set could" {
  expect holds_of(lacking(["M2-S1"], [], "acb")) == ["M2: S2"]
  expect holds_of(lacking(["M2-S1"], [], "ac")) == ["M2: S0"]
  expect holds_of(lacking(["M2-S1"], ["M1"], "ac")).is_empty()
  expect holds_of(lacking(["M4-S1"], [], "ab")) == ["M4: S1"]
  expect holds_of(lacking(["M4-S1"], ["M2"], "ab")).is_empty()
  expect holds_of(lacking(["M4-S1"], [], "a")).is_empty()
}

test "nothing is held for a module unless all of its slots can be filled" {
  var register = lacking(["M2-S1", "M2-RB", "M2-PB", "M3-S1"], [], "b")
  stock(edit register, "RB", :readout, :b)
  stock(edit register, "PB0", :power, :c)
  expect holds_of(register) == ["M3: S0"]
  expect plan(register, 10).outlooks[1]
    == Outlook { ring: :middle, mounted: 1, built: 0, matched: 0, short: 1 }

  stock(edit register, "PB1", :power, :a)
  stock(edit register, "PB2", :power, :b)
  expect holds_of(register) == ["M2: S0 RB PB2"]
}

test "a module that can't be completed, or is too low anyway, is replaced like a failed one" {
  is_too_low = each(false, true)
  var register = lacking(["M2-S1"], [], if is_too_low { "b" } else { "" })
  if is_too_low { retest(edit register, "M2-RB", :c) }
  stock_module(edit register, "NEW", :b)
  expect holds_of(register).is_empty()
  expect plan(register, 10).placements.map(it => it.position.occupant) == ["M2"]
}

test "waiting modules come after the rings further in, and before their own ring's sets" {
  expect kits_of(lacking(["M2-S1"], ["M1"], "aaaa")) == ["inner aaaa"]
  expect holds_of(lacking(["M3-S1", "M2-S1"], [], "b")) == ["M2: S0"]

  var register = lacking(["M3-S1"], [], "bbbb")
  retest(edit register, "M2", :failed)
  expect holds_of(register) == ["M3: S0"] and kits_of(register).is_empty()
}

test "sensors that are already too far apart rule out another sensor, but not a board" {
  var register = workshop([], "a")
  retest(edit register, "M1-S2", :a, 111)
  register.remove("M1-PB", stamp.at)
  expect holds_of(register) == ["M1: M1-PB"]
  register.remove("M1-S1", stamp.at)
  expect holds_of(register).is_empty()
}

test "every kit can be built, and none takes what a short ring further in could use" (
  stocked: [(u8, Grade); 40],
  width: u8,
) {
  var register = Register()
  register.add("SUP", :support)
  for i, (number, grade) in stocked {
    kind: Kind = if i < 30 { :sensor } else if i < 35 { :readout } else { :power }
    stock(edit register, "P{i}", kind, grade, 100 + Int(number) % 25)
  }

  tolerance = Int(width) % 20
  made = plan(register, tolerance)
  for i, kit in made.kits {
    register.add("M{i}", :module)
    for slot, part in kit.slots() {
      if part is some(serial) { register.fit(serial, "M{i}", slot, stamp.at) }
    }

    expect matching.spread(kit.sensors.map(it => it.volts)) <= tolerance
    ring = kit.ring else continue
    expect prospect(register, "M{i}").meets(ring.needs)
    for inside in made.outlooks[..Int(ring)] {
      expect inside.short == 0 or not kit.sensors.any(it => it.grade.meets(inside.ring.needs))
    }
  }
}

test "no set is called a spare while a ring that it's good enough for is short" (seed: Int) {
  (register, tolerance) = drawn_workshop(seed)
  made = plan(register, tolerance)
  for spare in made.kits.filter(kit => kit.ring is none) {
    for outlook in made.outlooks {
      expect outlook.short == 0 or not spare.grade(register).meets(outlook.ring.needs)
    }
  }
}

// Tries every way to add sensors from `pool` until there are four.
fn can_make_four(have: [Volts], pool: [Volts], tolerance: Int) -> Bool {
  if matching.spread(have) > tolerance { return false }
  if have.size == 4 { return true }
  for i, volts in pool {
    if can_make_four(have + [volts], pool[i + 1..], tolerance) { return true }
  }

  false
}

fn can_complete(register: Register, module: Part, usable: [Part], tolerance: Int) -> Bool {
  for slot, occupant in module.slots {
    if occupant is none and not usable.any(part => Kind.module.takes(slot) == part.kind) {
      return false
    }
  }

  have = register.voltages(register.parts_in(module.serial))
  have.size == 4 or can_make_four(have, usable.filter_map(part => part.volts()), tolerance)
}

test "a module that's counted as mounted can still be completed once every set is glued" (
  seed: Int,
) {
  (register, tolerance) = drawn_workshop(seed)
  made = plan(register, tolerance)
  used = made.kits.flat_map(kit => kit.slots())
  left = register.select(part => part.place == :stock and not used.has(part.serial))
  for outlook in made.outlooks {
    usable = left.filter(part => own_grade(part, register.criteria).meets(outlook.ring.needs))
    hopeful = register.select(
      part => part.kind is :module
        and part.place is :fitted(_, slot)
        and ring_of(slot) == outlook.ring
        and prospect(register, part.serial).meets(outlook.ring.needs)
        and can_complete(register, part, usable, tolerance)
    )
    expect outlook.mounted <= hopeful.size
  }
}

// A module comes before its own ring's sets and all that's further out, so it could have had those
// parts.
test "a mounted module is given up only if the parts that were left couldn't complete it" (
  seed: Int,
) {
  (register, tolerance) = drawn_workshop(seed)
  made = plan(register, tolerance)
  for ring in Ring.all {
    further_in =
      (made.kits + made.set_aside).filter(kit => kit.ring is some(other) and Int(other) < Int(ring))
    var used = further_in.flat_map(kit => kit.slots().filter_map(it => it))
    for hold in made.holds {
      if register.part(hold.module).place is :fitted(_, slot) and Int(ring_of(slot)) <= Int(ring) {
        used += hold.parts
      }
    }

    left = register.select(
      part => part.place == :stock
        and not used.has(part.serial)
        and if part.kind is :sensor {
          own_grade(part, register.criteria) == ring.needs
        } else {
          own_grade(part, register.criteria).meets(ring.needs)
        }
    )
    for position in positions(register, ring) {
      module = register.part(position.occupant else continue)
      if not module.slots.has(none) or made.holds.any(hold => hold.module == module.serial) {
        continue
      }

      expect not (prospect(register, module.serial).meets(ring.needs)
        and can_complete(register, module, left, tolerance))
    }
  }
}

// The register refuses a part that has already been fitted, so this fails if one is promised twice.
test "the whole plan can be carried out, and completes each module that's counted as mounted" (
  seed: Int,
) {
  (start, tolerance) = drawn_workshop(seed)
  made = plan(start, tolerance)
  var register = copy start
  for i, kit in made.kits {
    register.add("NEW{i}", :module)
    for slot, part in kit.slots() {
      if part is some(serial) { register.fit(serial, "NEW{i}", slot, stamp.at) }
    }
  }

  for hold in made.holds {
    var unfitted = copy hold.parts
    for slot, occupant in start.part(hold.module).slots {
      if occupant is none {
        register.fit(unfitted.remove(0), hold.module, slot, stamp.at)
      }
    }

    expect unfitted.is_empty()
    if register.voltages(hold.parts).is_empty() { continue }
    expect matching.spread(register.voltages(register.parts_in(hold.module))) <= tolerance
  }

  for outlook in made.outlooks {
    mounted = positions(register, outlook.ring).filter_map(position => position.occupant)
    expect outlook.mounted == mounted.count(
      it => register.parts_in(it).size == 6 and prospect(register, it).meets(outlook.ring.needs)
    )
  }

  for placement in made.placements + made.kept {
    if placement.position.occupant is some(other) { register.remove(other, stamp.at) }
    register.fit(placement.module, placement.position.support, placement.position.slot, stamp.at)
  }
}

test "a sound support goes without a tested module only for the sake of a ring further in" (
  seed: Int,
) {
  (register, tolerance) = drawn_workshop(seed)
  made = plan(register, tolerance)
  failed = supports(register)
    .filter(it => it.tests.last() is some(last) and last.measured.readings[0].1 > 12)
  sound = supports(register).filter(it => not failed.has(it)).map(it => it.serial)
  expect made.placements.all(it => sound.has(it.position.support))

  withheld = in_stock(register, :module)
    .filter(module => not made.placements.any(it => it.module == module.serial))
  var withheld_further_in = 0
  for outlook in made.outlooks {
    ring = outlook.ring
    expect outlook.total() == supports(register).size * (Int(ring) + 1)
    offered = made.placements.map(it => it.position).filter(it => ring_of(it.slot) == ring)
    for position in positions(register, ring) {
      if not sound.has(position.support) or offered.has(position) { continue }
      if position.occupant is some(module)
          and prospect(register, module).meets(ring.needs)
          and (register.parts_in(module).size == 6 or made.holds.any(it => it.module == module)) {
        continue
      }

      expect withheld.count(it => register.grade(it.serial).meets(ring.needs))
        <= withheld_further_in
    }

    withheld_further_in += outlook.built - offered.size
  }
}

test "a missing reading doesn't make a grade B module a hope for the inner ring" {
  var register = Register()
  register.add("SUP", :support)
  for module in ["MOUNTED", "LOOSE"] { stock_module(edit register, module, :b) }
  register.fit("MOUNTED", "SUP", 0, stamp.at)
  fixtures.give(edit register, :sensor, fixtures.breakdown)
  fixtures.give(edit register, :module, fixtures.flatness)
  for module in ["MOUNTED", "LOOSE"] {
    for board in ["RB", "PB"] { retest(edit register, "{module}-{board}", :a) }
  }

  made = plan(register, 10)
  expect register.grade("MOUNTED") == :pending and made.outlooks[0].mounted == 0
  expect made.awaited.map(it => (it.module, it.position.slot)) == [("LOOSE", 1)]
}
