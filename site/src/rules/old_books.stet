// Brings up to date a book that was saved before an assembly said when it last changed. Only its
// log knows that.
import ./entries { Entry, Verb }
import ./kinds { Kind }
import ./register { Register }

pub fn with_logged_changes(take register: Register, entries: [Entry]) -> Register {
  // A serial may have been used before, so what came before a deletion was another part's.
  var deleted = Set<Text>()
  for entry in reverse entries {
    verb = entry.verb() else continue
    for position, serial in entry.serials {
      if deleted.has(serial) { continue }
      kind = register.parts.get(serial)?.kind else continue
      if was_changed(verb, position, kind) { register.date_change(serial, entry.stamp.at) }
      if verb == :deleted { deleted.add(serial) }
    }
  }

  register
}

// Whether an old entry's job changed what's in the part at this position in its `serials`. A module
// that's dismantled is written off, and has no more tests.
table was_changed(verb: Verb, position: Int, kind: Kind) -> Bool {
  :built              | 0   | _        => true
  :fitted or :removed | 1.. | _        => true
  :replaced           | 2.. | _        => true
  :dismantled         | _   | :support => true
  _                   | _   | _        => false
}
