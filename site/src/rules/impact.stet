// What a retest changes, and how far a failure reaches.
import ./grades { Grade }
import ./parts { Measurement, Part, Stamp, Test }
import ./register { Register }

pub data Regrade { key serial: Text, from: Grade, to: Grade }

// Returns what a measurement would do to the grades of a part and of the assemblies that it's in.
pub fn regrades(register: Register, serial: Str, measured: Measurement) -> List<Regrade> {
  var trial = copy register
  trial.record(serial, Test { measured, stamp: Stamp { at: Moment.epoch() } })
  chain = [Text(serial)] + register.holders(serial)
  chain.map(it => Regrade { serial: it, from: register.grade(it), to: trial.grade(it) })
}

// Returns the parts whose own test has failed, out of this one and all that's inside it.
pub fn causes(register: Register, serial: Str) -> List<Part> {
  found = ([Text(serial)] + register.contents(serial)).filter_map(it => register.parts.get(it))
  found.filter(part => part.own_grade() == :failed and not part.is_gone())
}

pub data Impact {
  assemblies: List<Text>,     // These fail because they contain the part.
  glued: List<Text>,          // These are lost if its module is dismantled.
  bolted: List<Text>,         // These haven't failed, and can be unbolted.
  batch_mates: List<Text>,    // These may have the same fault.
  batch_holders: List<Text>,  // These are the other assemblies that have one of those.
}

pub fn of(register: Register, part: Part) -> Impact {
  assemblies = register.holders(part.serial)
  chain = [part.serial] + assemblies
  neighbors = chain.flat_map(it => register.held_by(it)).filter(it => not chain.has(it))
  mates = register.select(other => is_batch_mate(part, other))
  holders = Set.of(mates.filter_map(mate => mate.holder()))
  Impact {
    assemblies,
    glued: neighbors.filter(it => register.parts[it].kind.is_glued),
    bolted: neighbors.filter(
      it => not register.parts[it].kind.is_glued and register.grade(it) != :failed
    ),
    batch_mates: mates.map(mate => mate.serial),
    batch_holders: register.parts.keys()
      .filter(it => holders.has(it) and not chain.has(it))
      .sorted(),
  }
}

fn is_batch_mate(part: Part, other: Part) -> Bool {
  not part.batch.is_empty()
    and other.batch == part.batch
    and other.kind == part.kind
    and other.serial != part.serial
    and not other.is_gone()
}
