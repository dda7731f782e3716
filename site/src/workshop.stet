// The workshop's logbook, which is saved in the browser. Only this file can change it.
import json { Json }
import storage
import ./rules/example
import ./rules/logbook { Logbook }
import ./rules/matching { Tolerance }
import ./rules/planning

data Saved { book: Logbook, is_example: Bool = false }
Saved is Json

data Settings { technician: Text = "", tolerance: Tolerance = 10 }
Settings is Json

live store = storage.slot("register", the_example(), area: :unsent)
live settings = storage.slot("settings", Settings {})

pub live book = @store.value.book
pub live register = @book.register
pub live tolerance = @settings.value.tolerance
pub live plan = planning.plan(@register, @tolerance)

fn the_example() -> Saved { Saved { book: example.workshop(), is_example: true } }
