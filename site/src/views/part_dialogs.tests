import json
import test_tabs { BrowserTab, css, open_tab }
import ../rules/fixtures { earning, stamp }
import ../rules/logbook { Job, Logbook }
import ../rules/register { Register }
import ../workshop { Saved }
import ./scene { open_at, scene }

with test_tabs

test "a dialog that was left open can't take a module off the support that it has moved to" {
  first = open_at("/parts/SUP", scene())
  second = open_tab("/parts/SUP")
  for tab in [first, second] { tab.click("Remove M1") }
  second.click("Remove it")
  second.visit("/parts/TOP")
  second.click("Fit inner position 1")
  second.click("Bolt it on")
  expect first.is_disabled("Remove it")
  expect first.texts(css("dialog [role=alert]")) == ["M1 has just been changed in another tab."]
}

test "a reading that was typed before a sensor was replaced doesn't pass the new module" {
  first = open_at("/parts/M2", scene())
  first.click("Record a test")
  first.type("Noise (e⁻)", "600")
  second = open_tab("/parts/M2")
  second.click("Replace M2-S1")
  second.click("Glue it in")
  first.press_in("Noise (e⁻)", "enter")
  expect second.texts(css(".verdict"))
    == ["Pending, since its parts have changed and its tests are void."]
  expect first.value("Noise (e⁻)") == "600"
}

const jobs_in_another_tab: List<List<Job>> = [
  [:remove("M2"), :fit("M2", "TOP", 2)],
  [:replace("M2-S1", "B2")],
  [:remove("M2-PB"), :fit("M2-PB", "M2", 5)],
  [:dismantle("SUP", ["M3"])],
  [:record("PB", earning(:power, :c))],
  [:replace("MC-PB", "PB")],
  [:add("NEW", :sensor, "")],
]

test "a part's dialog goes ahead just if the part and what's in it are as they were" {
  set_time_limit(120s)
  (screen, opener, serial) = each(
    ("M2", "Record a test", "M2"),
    ("M2", "Replace M2-S2", "M2"),
    ("M2", "Dismantle", "M2"),
    ("M2", "Remove M2-PB", "M2-PB"),
    ("SUP", "Remove M2", "M2"),
    ("SUP", "Dismantle", "SUP"),
    ("PB", "Scrap", "PB"),
    ("PB", "Delete", "PB"),
  )
  start = json.decode<Logbook>(json.fill(`{"register": ?}`, scene()))
  tab = open_at("/parts/{screen}", scene())
  for jobs in jobs_in_another_tab {
    tab.store(:unsent, "register", json.encode(Saved { book: start }))
    tab.click(opener)
    if opener == "Record a test" { tab.type("Noise (e⁻)", "600") }
    changed = start.after(jobs, stamp)
    tab.store(:unsent, "register", json.encode(Saved { book: changed }))

    // A part that's been taken out and put back has changed too, so this looks after the first job.
    (was, now) = (start.register, start.after(jobs[..1], stamp).register)
    is_same = now.part(serial) == was.part(serial) and now.contents(serial) == was.contents(serial)
    expect tab.is_enabled(css("dialog footer button:last-child")) == is_same
    tab.click("Cancel")
  }
}

fn paste(tab: BrowserTab, kind: Str, rows: Str) {
  tab.click("Paste rows")
  tab.type("Kind of part", kind)
  tab.type("Rows", rows)
  tab.click("Record them")
}

test "a deleted part's dialog doesn't come back for the next part with its serial" {
  set_time_limit(120s)
  (was, opener, kind, row) = each(
    ("Sensor", "Scrap", "Power board", "X1,5"),
    ("Module", "Fit sensor 1", "Sensor", "X1,0.5,300"),
  )
  first = open_at("/parts", Register())
  paste(first, was, "X1")
  first.visit("/parts/X1")
  first.click(opener)

  second = open_tab("/parts/X1")
  second.click("Delete")
  second.click("Delete it")
  paste(second, kind, row)
  expect first.count(css("dialog")) == 0
  expect first.is_visible("X1 has been deleted in another tab.")
  expect first.texts(css("h1")) == ["{kind} X1"] and first.texts(css(".facts dd"))[0] == "In stock"
  expect first.is_visible("Grade A on its latest test.")

  first.click("Scrap")
  first.click("Scrap it")
  expect first.is_visible("Scrapped")
}
