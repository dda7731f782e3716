// One line of the log.
import ./kinds { Kind }
import ./parts { Stamp }

// `serials` are the parts whose history the entry belongs to. The first is its main subject,
// unless it's about a kind's criteria. A dated test's `measured_at` is kept out of the text, so
// that it can be shown in the reader's time zone, as the stamp is.
pub data Entry {
  stamp: Stamp,
  text: Text,
  serials: List<Text>,
  criteria_of: Kind? = none,
  measured_at: Moment? = none,
}

// An entry says which job it was only by the first word of its text, and these are the words that
// are read back. They're in the logs that people have saved, so none of them can ever change.
pub table Verb | word: Str {
  registered   | "Registered"
  built        | "Built"
  fitted       | "Fitted"
  replaced     | "Replaced"
  removed      | "Removed"
  dismantled   | "Dismantled"
  deleted      | "Deleted"
}

pub fn Entry.verb(self) -> Verb? {
  word = @text.cut(' ').0
  Verb.all.first_where(it => it.word == word)
}
