// The workshop's logbook, which is saved in the browser. Only this file can change it.
import json { Json }
import storage
import ./rules/example
import ./rules/job_rules { are_done, logs }
import ./rules/logbook { Job, Logbook }
import ./rules/parts
import ./rules/planning
import ./settings

const register_key = "register"

pub data Saved { book: Logbook, is_example: Bool = false }
Saved is Json

live store = storage.slot(register_key, the_example(), area: :unsent, shows_notice: false)

pub live book = @store.value.book
pub live register = @book.register
pub live is_example = @store.value.is_example
pub live is_unreadable = @store.is_unreadable
pub live has_save_failed = @store.has_failed
pub live plan = planning.plan(@register, settings.tolerance)

pub fn the_example() -> Saved { Saved { book: example.workshop(), is_example: true } }

// Does all of the jobs or none of them, and returns a sentence that says what was done. They're
// done to the newest saved book, so a part that another tab has just used is refused.
pub fn run(jobs: [Job]) -> Text {
  claim if succeeds { Saved.do_jobs returned _ }

  stamp = parts.Stamp { at: Clock.now(), by: settings.technician.trim() }
  @store.change(saved => saved.do_jobs(jobs, stamp))
}

// This is the only change that's saved without asking first.
fn Saved.do_jobs(edit self, jobs: [Job], stamp: parts.Stamp) -> Text {
  claim if fails { identical(self, old self) }
  claim if succeeds {
    are_done(jobs, stamp, old @book.register.parts, @book.register.parts)
  }

  claim if succeeds { logs(jobs, stamp, old @book.entries, @book.entries) }

  @book = (copy @book).after(jobs, stamp)
  if jobs.size == 1 and @book.entries.last() is some(entry) {
    copy entry.text
  } else {
    "Added {jobs.size} entries to the log."
  }
}

pub fn backup() -> Text { json.encode(@store.value) }

// Reading a Register tests its claims, so a file that has a part in two slots gives none.
pub fn read_backup(text: Str) -> Saved? { json.try_decode<Saved>(text) }

pub fn replace_with(saved: Saved) { @store.set(saved) }

pub fn saved_text() -> Text { Storage.get(:unsent, register_key) else "" }
