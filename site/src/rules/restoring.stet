// What restoring a backup would undo. It's the only way for a glued part to return to stock.
import ./entries { Entry }
import ./logbook { Logbook }
import ./register { Parts, Register }

pub data Undoing {
  freed: List<Text> = [],    // These are glued in, lost or scrapped, and would be back in stock.
  missing_entries: Int = 0,  // This many of the log's entries aren't in the backup.
  has_other_criteria: Bool = false,
}

pub fn undoing(here: Logbook, backup: Logbook) -> Undoing {
  claim every it: Text {
    result.freed.count_of(it) == Int(is_freed(here.register.parts, backup.register.parts, it))
  }

  Undoing {
    freed: freed(here.register, backup.register),
    missing_entries: count_missing(here.entries, backup.entries),
    has_other_criteria: backup.register.criteria.differs_from(here.register.criteria),
  }
}

fn freed(here: Register, backup: Register) -> List<Text> {
  claim every it: Text { result.has(it) == is_freed(here.parts, backup.parts, it) }
  claim result.all_distinct(it => it)

  found = here.select(
    part => (part.is_gone() or (part.kind.is_glued and part.parent() is not none))
      and backup.parts.get(part.serial)?.place == :stock
  )
  found.map(part => part.serial)
}

// This is stated without the table of kinds.
pub spec fn is_freed(before: Parts, after: Parts, serial: Text) -> Bool {
  before.get(serial) is some(was) and after.get(serial)?.place == :stock and match was.place {
    :stock => false
    :fitted(_, _) => was.kind is :sensor | :readout
    :lost(_) | :scrapped => true
  }
}

// The backup may have gone its own way in another browser, so its length says nothing. Each of its
// entries stands for just one that's the same here.
fn count_missing(here: [Entry], backup: [Entry]) -> Int {
  var surplus = Map<Entry, Int>()
  for entry in here { surplus.get_or_insert(entry, 0) += 1 }
  for entry in backup { surplus.get_or_insert(entry, 0) -= 1 }
  surplus.values().sum(count => max(count, 0))
}
