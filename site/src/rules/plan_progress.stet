// What holds between a half-made plan and the shelf. The proof of the plan's rules keeps these
// true.
import ./plan_rules { times_promised }
import ./planning { Plan }
import ./shelf { Shelf, times_on }

// A part is on the shelf or promised, and never both.
pub spec fn has_each_part_once(made: Plan, shelf: Shelf) -> Bool {
  every serial: Text { times_promised(made, serial) + times_on(shelf, serial) <= 1 }
}
