import json
import ./fixtures { earning, stamp }
import ./parts { Stamp }

fn after_tests(take book: Logbook, minutes: [Int]) -> Logbook {
  for minute in minutes {
    book = book.after([:record("P", earning(:power, :a))], Stamp { at: stamp.at + 1m * minute })
  }

  book
}

test "a backup lacks the entries that were made here since the two parted" {
  shared = after_tests(Logbook().after([:add("P", :power, "")], stamp), [1])
  here = after_tests(shared, [2, 3, 3])
  (made_there, missing): (List<Int>, Int) =
    each(([], 3), ([2, 3], 1), ([2, 3, 3], 0), ([2, 3, 3, 4], 0), ([4, 5, 6, 7], 3))
  backup = json.decode<Logbook>(json.encode(after_tests(shared, made_there)))
  expect undoing(here, backup).missing_entries == missing
  expect undoing(here, Logbook()).missing_entries == 5
}
