// What a dialog takes for granted, and another tab could make false while it's open. The register
// refuses a job that breaks a rule. A premise stops one that's allowed, but isn't what was meant.
import ./criteria { Measurements }
import ./entries { Entry }
import ./intake { Raise }
import ./kinds { Kind }
import ./logbook { Identity, Job, Logbook }

pub type Premise =
  // For a dialog that's about a part. It hasn't been deleted, even if its serial is in use again.
  | same_part(Identity)
  // For one that a part's screen opens. Nothing has been done to the part, or to what's in it.
  | same_history(serial: Text, entries: List<Entry>)
  // For one that takes readings. Under other criteria, the same figures might be in another unit,
  // or of another measurement.
  | same_criteria(kind: Kind, measurements: Measurements)
  // For one whose tests may be from an old sheet. They raise no grades but these.
  | only_raises(List<Raise>)

// Returns the premises that these serials stay those of the parts that have them now.
pub fn same_parts(book: Logbook, serials: [Text]) -> List<Premise> {
  serials.filter_map(it => Premise.same_part(try book.identity(it)))
}

// Returns the premises that a part stays just as it is now.
pub fn untouched(book: Logbook, serial: Text) -> List<Premise> {
  same_parts(book, [serial]) + [Premise.same_history(serial, book.history(serial))]
}

// An open dialog asks this whenever the book changes. It leaves out the raises, since the dialog
// that has those lists them afresh.
pub fn Premise.is_outdated(self, book: Logbook) -> Bool {
  match self {
    :same_part(part) => not book.still_has(part)
    :same_history(serial, entries) => book.history(serial) != entries
    :same_criteria(kind, measurements) => book.register.criteria.of(kind) != measurements
    :only_raises(_) => false
  }
}

// Saving asks this of the newest saved book, which a frozen tab may not have heard of. It leaves
// out the history, which only an open dialog watches.
pub fn Premise.forbids(self, jobs: [Job], book: Logbook) -> Bool {
  match self {
    :same_part(_) | :same_criteria(_, _) => @is_outdated(book)
    :same_history(_, _) => false
    :only_raises(agreed) => {
      named = Set.of(agreed)
      intake.raises(book.register, jobs).any(it => not named.has(it))
    }
  }
}
