// Draws workshops that are partway through a build, for the tests of the plan.
import random { Rng }
import ./fixtures { retest, stamp, stock }
import ./grades { Grade }
import ./kinds { Kind, ring_of }
import ./matching { Tolerance }
import ./register { Register }
import ./test_results { Volts }

const outcomes: List<Grade> = [:a, :a, :b, :b, :c, :c, :pending, :failed]

// It has up to three supports, some of which have failed. Their modules may have failed, be too low
// for their ring or have empty slots, and the stock is anything from bare to more than enough.
pub fn drawn_workshop(seed: Int) -> (Register, Tolerance) {
  var rng = random.new(seed), register = Register()
  share_mounted = rng.float()
  for number in 0..rng.between(1, 3) {
    support = "SUP{number}"
    register.add(support, :support)
    if rng.chance(0.4) { retest(edit register, support, :failed) }  // Mounting a module voids this.
    for slot in 0..6 {
      if not rng.chance(share_mounted) { continue }
      module = "M{number}{slot}"
      build(edit register, edit rng, module, ring_of(slot).needs)
      register.fit(module, support, slot, stamp.at)
      if rng.chance(0.6) { damage(edit register, edit rng, module) }
    }

    grade = one_of(edit rng, [Grade.a, :pending, :failed])
    if grade != :pending { retest(edit register, support, grade) }
  }

  for number in 0..rng.below(6) {
    build(edit register, edit rng, "LOOSE{number}", one_of(edit rng, [Grade.a, :b, :c]))
    if rng.chance(0.3) { damage(edit register, edit rng, "LOOSE{number}") }
  }

  commonest = one_of(edit rng, [Grade.a, :b, :c])
  for kind in [Kind.sensor, :readout, :power] {
    for number in 0..rng.below(if kind is :sensor { 40 } else { 10 }) {
      grade = if rng.chance(0.5) { commonest } else { one_of(edit rng, outcomes) }
      stock(edit register, "{kind.prefix}{number}", kind, grade, Volts(rng.between(92, 112)))
    }
  }

  (register, Tolerance(rng.between(0, 15)))
}

fn build(edit register: Register, edit rng: Rng, module: Str, grade: Grade) {
  fixtures.stock_module(edit register, module, grade)
  for number in 1..=4 {
    retest(edit register, "{module}-S{number}", grade, Volts(rng.between(100, 104)))
  }
}

// Takes parts out of a module, retests it, or voids its test.
fn damage(edit register: Register, edit rng: Rng, module: Str) {
  match rng.below(6) {
    0 => retest(edit register, module, one_of(edit rng, [Grade.c, :failed]))
    1 => {
      register.remove("{module}-PB", stamp.at)
      register.fit("{module}-PB", module, kinds.power_slot, stamp.at)
    }
    else => {
      if rng.chance(0.2) { retest(edit register, "{module}-RB", :c) }
      count = one_of(edit rng, [1, 1, 1, 2, 2, 3, 4, 6])
      for part in rng.sample(register.parts_in(module), count) { register.remove(part, stamp.at) }
    }
  }
}

fn one_of<T: Copy>(edit rng: Rng, items: [T]) -> T { items[rng.below(items.size)] }
