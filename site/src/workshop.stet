// The workshop's logbook, which is saved in the browser. Only this file can change it.
import json { Json }
import storage
import ./rules/example
import ./rules/logbook { Job, Logbook }
import ./rules/matching { Tolerance }
import ./rules/parts
import ./rules/planning

data Saved { book: Logbook, is_example: Bool = false }
Saved is Json

data Settings { technician: Text = "", tolerance: Tolerance = 10 }
Settings is Json

live store = storage.slot("register", the_example(), area: :unsent)
live settings = storage.slot("settings", Settings {})

pub live book = @store.value.book
pub live register = @book.register
pub live tolerance = @settings.value.tolerance
pub live plan = planning.plan(@register, @tolerance)

fn the_example() -> Saved { Saved { book: example.workshop(), is_example: true } }

// Does all of the jobs or none of them, and returns a sentence that says what was done. They're
// done to the newest saved book, so a part that another tab has just used is refused.
pub fn run(jobs: [Job]) -> Text {
  stamp = parts.Stamp { at: Clock.now(), by: @settings.value.technician.trim() }
  @store.change(saved => {
    saved.book = (copy saved.book).after(jobs, stamp)
    if jobs.size == 1 and saved.book.entries.last() is some(entry) {
      copy entry.text
    } else {
      "Added {jobs.size} entries to the log."
    }
  })
}

pub fn set_tolerance(volts: Tolerance) { @settings.change(it => it.tolerance = volts) }
