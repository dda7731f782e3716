// The workshop's logbook, which is saved in the browser. Only this file can change it.
import json { Json }
import storage
import ./rules/example
import ./rules/logbook { Job, Logbook }
import ./rules/matching { Tolerance }
import ./rules/parts
import ./rules/planning

const register_key = "register"

pub data Saved { book: Logbook, is_example: Bool = false }
Saved is Json

data Settings { technician: Text = "", tolerance: Tolerance = 10 }
Settings is Json

live store = storage.slot(register_key, the_example(), area: :unsent, shows_notice: false)
live settings = storage.slot("settings", Settings {})

pub live book = @store.value.book
pub live register = @book.register
pub live is_example = @store.value.is_example
pub live is_unreadable = @store.is_unreadable
pub live has_save_failed = @store.has_failed
pub live technician = @settings.value.technician
pub live tolerance = @settings.value.tolerance
pub live plan = planning.plan(@register, @tolerance)

pub fn the_example() -> Saved { Saved { book: example.workshop(), is_example: true } }

// Does all of the jobs or none of them, and returns a sentence that says what was done. They're
// done to the newest saved book, so a part that another tab has just used is refused.
pub fn run(jobs: [Job]) -> Text {
  stamp = parts.Stamp { at: Clock.now(), by: @technician.trim() }
  @store.change(saved => {
    saved.book = (copy saved.book).after(jobs, stamp)
    if jobs.size == 1 and saved.book.entries.last() is some(entry) {
      copy entry.text
    } else {
      "Added {jobs.size} entries to the log."
    }
  })
}

pub fn set_tolerance(volts: Tolerance) { @settings.change(it => it.tolerance = volts) }

pub fn set_technician(name: Str) { @settings.change(it => it.technician = name) }

pub fn backup() -> Text { json.encode(@store.value) }

// Reading a Register tests its claims, so a file that has a part in two slots gives none.
pub fn read_backup(text: Str) -> Saved? { json.try_decode<Saved>(text) }

pub fn replace_with(saved: Saved) { @store.set(saved) }

pub fn saved_text() -> Text { Storage.get(:unsent, register_key) else "" }
