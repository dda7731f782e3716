// A register of the sensors, boards, modules and supports of a particle detector. The rules are in
// rules/, the saved state is in workshop.stet, and the screens are in views/.
import calls { CallError }
import widgets/dialog
import ./settings
import ./views/bench
import ./views/criteria_screen
import ./views/inventory
import ./views/layout { Layout }
import ./views/log
import ./views/overview
import ./views/part
import ./workshop

// Nothing swaps the whole register for another without asking first.
claim before workshop.replace_with(_, _) { dialog.confirm returned true }

// Nothing else saves at all, apart from doing jobs and changing a setting.
claim never uses Storage.set except [
  workshop.replace_with,
  workshop.run,
  settings.set_tolerance,
  settings.set_technician,
]

view NotFound(error: CallError) at else in Layout {
  <title>"Not found"</title>
  <h1>{error.message}</h1>
}
