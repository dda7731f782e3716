import test_tabs { BrowserTab, css, open_tab }
import ../rules/fixtures { book_of, earning, stamp }
import ../rules/kinds { Kind }
import ../rules/logbook { Job, Logbook }
import ../rules/register { Register }
import ./scene { book_text, one_module, open_at, scene }
import ./steps { accept_button, backup_of, choose_backup, record_rows, shown_grade }

with test_tabs

test "a dialog that was left open can't take a module off the support that it has moved to" {
  first = open_at("/parts/SUP", scene())
  second = open_tab("/parts/SUP")
  for tab in [first, second] { tab.click("Remove M1") }
  second.click("Remove it")
  second.visit("/parts/TOP")
  second.click("Fit inner position 1")
  second.click("Bolt it on")
  expect first.is_disabled("Remove it")
  expect first.texts(css("dialog [role=alert]")) == ["M1 has just been changed in another tab."]
}

test "a reading that was typed before a sensor was replaced doesn't pass the new module" {
  first = open_at("/parts/M2", scene())
  first.click("Record a test")
  first.type("Noise (e⁻)", "600")
  second = open_tab("/parts/M2")
  second.click("Replace M2-S1")
  second.click("Glue it in")
  first.press_in("Noise (e⁻)", "enter")
  expect second.texts(css(".verdict"))
    == ["Pending, since its parts have changed and its tests are void."]
  expect first.value("Noise (e⁻)") == "600"
}

const jobs_in_another_tab: List<List<Job>> = [
  [:remove("M2"), :fit("M2", "TOP", 2)],
  [:replace("M2-S1", "B2")],
  [:remove("M2-PB"), :fit("M2-PB", "M2", 5)],
  [:dismantle("SUP", ["M3"])],
  [:record("PB", earning(:power, :c))],
  [:replace("MC-PB", "PB")],
  [:add("NEW", :sensor, "")],
]

test "a part's dialog goes ahead just if the part and what's in it are as they were" {
  set_time_limit(120s)
  (screen, opener, serial) = each(
    ("M2", "Record a test", "M2"),
    ("M2", "Replace M2-S2", "M2"),
    ("M2", "Dismantle", "M2"),
    ("M2", "Remove M2-PB", "M2-PB"),
    ("SUP", "Remove M2", "M2"),
    ("SUP", "Dismantle", "SUP"),
    ("PB", "Scrap", "PB"),
    ("PB", "Delete", "PB"),
  )
  start = book_of(scene())
  tab = open_at("/parts/{screen}", scene())
  for jobs in jobs_in_another_tab {
    tab.store(:unsent, "register", book_text(start))
    tab.click(opener)
    if opener == "Record a test" { tab.type("Noise (e⁻)", "600") }
    changed = start.after(jobs, stamp)
    tab.store(:unsent, "register", book_text(changed))

    // A part that's been taken out and put back has changed too, so this looks after the first job.
    (was, now) = (start.register, start.after(jobs[..1], stamp).register)
    is_same = now.part(serial) == was.part(serial) and now.contents(serial) == was.contents(serial)
    expect tab.is_enabled(accept_button) == is_same
    tab.click("Cancel")
  }
}

test "a deleted part's dialog doesn't come back for the next part with its serial" {
  set_time_limit(120s)
  (was, opener, kind, row) = each(
    ("Sensor", "Scrap", "Power board", "X1,5"),
    ("Module", "Fit sensor 1", "Sensor", "X1,0.5,300"),
  )
  first = open_at("/parts", Register())
  record_rows(first, was, "X1")
  first.visit("/parts/X1")
  first.click(opener)

  second = open_tab("/parts/X1")
  second.click("Delete")
  second.click("Delete it")
  expect not second.is_visible("X1 has been deleted in another tab.")
  record_rows(second, kind, row)
  expect first.count(css("dialog")) == 0
  expect first.is_visible("X1 has been deleted in another tab.")
  expect first.texts(css("h1")) == ["{kind} X1"] and first.texts(css(".facts dd"))[0] == "In stock"
  expect first.is_visible("Grade A on its latest test.")

  first.click("Scrap")
  first.click("Scrap it")
  expect first.is_visible("Scrapped")
}

test "a dialog closes when a restore puts back an earlier part that had its serial" {
  set_time_limit(120s)
  first = open_at("/parts", Register())
  record_rows(first, "Power board", "X1,5")
  backup = backup_of(first)
  first.visit("/parts/X1")
  first.click("Delete")
  first.click("Delete it")
  record_rows(first, "Power board", "X1,15")
  first.visit("/parts/X1")
  first.click("Scrap")

  second = open_tab("/log")
  choose_backup(second, backup)
  second.click("Replace it")
  expect first.count(css("dialog")) == 0
  expect first.is_visible("X1 has been deleted in another tab.")
  expect first.texts(css(".facts dd")) == ["In stock"] and shown_grade(first) == "A"
}

fn hear(tab: BrowserTab, book: Logbook, is_heard: Bool) {
  tab.store(:unsent, "register", book_text(book), is_heard: is_heard)
}

// A tab that the browser has frozen may hear of only the later save, or of neither. The new part
// may even be of the same kind, and be registered at the same moment as the old one.
test "no dialog acts on a new part that has its deleted part's serial" {
  set_time_limit(120s)
  (path, opener, serial, emptying): (Text, Text, Text, List<Job>) = each(
    ("/parts/P2", "Scrap", "P2", []),
    ("/parts/P2", "Delete", "P2", []),
    ("/parts/P2", "Record a test", "P2", []),
    ("/parts/SUP-1", "Fit inner position 1", "SUP-1", []),
    ("/", "Mount M-001", "SUP-1", []),
    ("/parts/M-001", "Remove P1", "P1", [:remove("P1")]),
    ("/parts/M-002", "Dismantle", "M-002", [:remove("P3")]),
    ("/parts/M-002", "Replace P3", "M-002", [:remove("P3")]),
  )
  start = book_of(one_module()).after(
    [
      :add("P2", :power, ""),
      :record("P2", earning(:power, :a)),
      :add("P3", :power, ""),
      :record("P3", earning(:power, :a)),
      :add("M-002", :module, ""),
      :fit("P3", "M-002", 5),
    ],
    stamp,
  )
  deleted = start.after(emptying + [:delete(serial)], stamp)
  tab = open_at(path, one_module())
  for kind in [start.register.part(serial).kind, Kind.sensor] {
    for heard_count in 0..=2 {
      hear(tab, start, true)
      tab.click(opener)
      if opener == "Record a test" { tab.type("Output ripple (mV)", "5") }
      if opener == "Replace P3" { tab.click("P2") }
      expect tab.is_enabled(accept_button)

      reused = deleted.after([:add(serial, kind, "")], stamp)
      hear(tab, deleted, heard_count == 2)
      hear(tab, reused, heard_count >= 1)
      if heard_count == 0 { tab.click(accept_button) }
      expect tab.stored(:unsent, "register") == book_text(reused)
      if tab.count(css("dialog")) > 0 {
        expect tab.is_disabled(accept_button)
        expect tab.texts(css("dialog [role=alert]"))
          == ["{serial} has been deleted in another tab."]
        tab.click("Cancel")
      }
    }
  }
}
