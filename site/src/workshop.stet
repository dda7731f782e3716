// The workshop's logbook, which is saved in the browser. Only this file can change it.
import json { Json }
import storage
import ./rules/criteria { standard }
import ./rules/example
import ./rules/intake { are_rows, raises_only }
import ./rules/job_rules { are_done, logs }
import ./rules/logbook { Job, Logbook }
import ./rules/parts
import ./rules/planning
import ./rules/premises { Premise }
import ./rules/restoring { Undoing, is_freed }
import ./settings

const register_key = "register"

pub data Saved { book: Logbook, is_example: Bool = false }
Saved is Json { is_saved = true }

// Text that can't be read is kept as it is, since it may be the only copy of someone's work.
type Stored = sound(Saved) | unreadable(Text)
Stored is Json  // A slot asks for this, though `to_text` is what it saves.

// A job fails with this while the example stands in for such text.
pub data Unreadable {}

// Jobs fail with this if another tab has made one of their premises false.
pub data FalsePremise { premise: Premise }

// A restore fails with this if it would undo something that wasn't agreed to, such as another tab's
// work.
pub data UnagreedUndoing {}

live store = storage.slot(
  register_key,
  Stored.sound(the_example()),
  from_text: from_text,
  to_text: to_text,
  area: :unsent,
  shows_notice: false,
)

live shown = if @store.value is :sound(saved) { saved } else { the_example() }

pub live book = @shown.book
pub live register = @book.register
pub live criteria = @register.criteria
pub live is_example = @shown.is_example
pub live is_unreadable = @store.value is :unreadable(_)
pub live has_save_failed = @store.has_failed
pub live plan = planning.plan(@register, settings.tolerance)

pub fn the_example() -> Saved { Saved { book: example.workshop(), is_example: true } }

fn from_text(text: Str) -> Stored? {
  if read_backup(text) is some(saved) { :sound(saved) } else { :unreadable(text) }
}

fn to_text(stored: Stored) -> Text {
  match stored {
    :sound(saved) => json.encode(saved)
    :unreadable(text) => text
  }
}

// Does all of the jobs or none of them, and returns a sentence that says what was done. They're
// done to the newest saved book, so a part that another tab has just used is refused, and their
// premises are checked against that book too.
pub fn run(jobs: [Job], premises: [Premise]) -> Text {
  claim if succeeds { Stored.do_jobs returned _ }

  stamp = parts.Stamp { at: Clock.now(), by: settings.technician.trim() }
  @store.change(stored => stored.do_jobs(jobs, stamp, premises))
}

// This is the only change that's saved without asking first.
fn Stored.do_jobs(edit self, jobs: [Job], stamp: parts.Stamp, premises: [Premise]) -> Text {
  claim if fails { identical(self, old self) }
  claim if succeeds {
    old self is :sound(was)
      and self is :sound(now)
      and are_done(jobs, stamp, was.book.register, now.book.register)
      and logs(jobs, stamp, was.book.entries, now.book.entries)
  }

  claim every premise in premises {
    if succeeds and are_rows(jobs) and premise is :only_raises(agreed) {
      old self is :sound(was)
        and self is :sound(now)
        and raises_only(was.book.register, now.book.register, agreed)
    }
  }

  claim every premise in premises {
    if succeeds and premise is :same_criteria(kind, seen) {
      old self is :sound(was) and was.book.register.criteria.of(kind) == seen
    }
  }

  claim every premise in premises {
    if succeeds and premise is :same_part(part) {
      old self is :sound(was) and was.book.still_has(part)
    }
  }

  if edit self is :sound(saved) {
    if premises.first_where(it => it.forbids(jobs, saved.book)) is some(premise) {
      fail FalsePremise { premise }
    }

    spec before = saved.book.register
    saved.book = (copy saved.book).after(jobs, stamp)
    prove every premise in premises {
      if are_rows(jobs) and premise is :only_raises(agreed) {
        raises_only(before, saved.book.register, agreed)
      }
    } by {
      if are_rows(jobs) and premise is :only_raises(agreed) {
        intake.grades_come_from_rows(jobs, stamp, before, saved.book.register)
        intake.listed_raises_are_all(jobs, before, saved.book.register, agreed)
      }
    }

    if jobs.size == 1 and saved.book.entries.last() is some(entry) { return copy entry.text }
    return "Added {jobs.size} entries to the log."
  }

  fail Unreadable {}
}

pub fn backup() -> Text { to_text(@store.value) }

// Reading a Register tests its claims, so a file that has a part in two slots gives none.
pub fn read_backup(text: Str) -> Saved? { json.try_decode<Saved>(text) }

pub fn undone_by(backup: Saved) -> Undoing { @store.value.undone_by(backup) }

// The example's parts and log aren't anyone's work, but its criteria are still the ones on show.
fn Stored.undone_by(self, backup: Saved) -> Undoing {
  if self is :sound(saved) and not saved.is_example {
    return restoring.undoing(saved.book, backup.book)
  }

  here = if self is :sound(saved) { saved.book.register.criteria } else { standard }
  Undoing { has_other_criteria: backup.book.register.criteria.differs_from(here) }
}

// A backup comes with what it was `agreed` to undo, which is checked against the newest saved book.
pub fn replace_with(saved: Saved, agreed: Undoing?) {
  if agreed is some(undoing) {
    @store.change(stored => stored.restore(saved, undoing))

    // After a failed save, a backup of this tab's last good one leaves the slot nothing to write,
    // and it then takes what another tab has saved. This makes it do so now, to find that out.
    @store.read_again()
    if @store.value != :sound(saved) { fail UnagreedUndoing {} }
  } else {
    @store.set(:sound(saved))
  }
}

fn Stored.restore(edit self, backup: Saved, agreed: Undoing) {
  claim if fails { identical(self, old self) } else { identical(self, :sound(backup)) }
  claim if succeeds and old self is :sound(was) and not was.is_example {
    every it: Text {
      agreed.freed.has(it) == is_freed(was.book.register.parts, backup.book.register.parts, it)
    }
  }

  if agreed != @undone_by(backup) { fail UnagreedUndoing {} }
  self = :sound(backup)
}
