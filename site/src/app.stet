// A register of the sensors, boards, modules and supports of a particle detector. The rules are in
// rules/, the saved state is in workshop.stet, and the screens are in views/.
import calls { CallError }
import ./views/bench
import ./views/inventory
import ./views/layout { Layout }
import ./views/log
import ./views/overview
import ./views/part

view NotFound(error: CallError) at else in Layout {
  <title>"Not found"</title>
  <h1>{error.message}</h1>
}
