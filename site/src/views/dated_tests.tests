// Tests that say when they were measured, and so may be entered out of order.
import clock { FakeClock }
import test_tabs { BrowserTab, css }
import ../rules/fixtures { breakdown, give, january, stock, with_sensor }
import ../rules/register { Register }
import ./scene { open_at, undated_backup }
import ./steps { backup_of, paste_rows, record_test, restoring, shown_grade }

with test_tabs
with Clock = FakeClock { ms: january(8, 12).ms() }

const leakage = "Leakage current (µA)"

// Fills in a sensor's test. `when` is a day of January and a time, as in "05T09:00", or is blank.
fn fill(tab: BrowserTab, reading: Str, when: Str, volts: Str = "300") {
  tab.click("Record a test")
  tab.type(leakage, reading)
  tab.type("Operating voltage (V)", volts)
  if not when.is_empty() { tab.type("Measured at", "2027-01-{when}") }
}

fn enter(tab: BrowserTab, reading: Str, when: Str, volts: Str = "300") {
  fill(tab, reading, when, volts)
  tab.click("Save the test")
}

fn restored(backup: Str) -> BrowserTab {
  tab = restoring(backup)
  tab.click("Replace it")
  tab
}

test "a pass that's entered late doesn't hide a later failure, here or in a backup" {
  set_time_limit(120s)
  first = open_at("/parts/S1", with_sensor("S1"))
  enter(first, "9", "")
  fill(first, "0.5", "05T09:00")
  expect first.texts(css(".regrade")) == ["S1 ✕ → ✕"]
  first.click("Save the test")
  expect shown_grade(first) == "✕"

  for tab in [first, restored(backup_of(first))] {
    tab.visit("/parts/S1")
    expect shown_grade(tab) == "✕"
    expect tab.texts(css("tbody tr"))
      == ["✕ 9 µA at 300 V Jan 8, 2027, 12:00 PM", "A 0.50 µA at 300 V Jan 5, 2027, 9:00 AM"]
    tab.visit("/log")
    expect tab.texts(css("tbody tr")) == [
      "S1 Tested S1: 0.50 µA at 300 V, grade A. A later reading of Leakage current counts instead. Because of Leakage current, it's failed overall. Measured on Jan 5, 2027, 9:00 AM. Jan 8, 2027, 12:00 PM",
      "S1 Tested S1: 9 µA at 300 V, failed. Jan 8, 2027, 12:00 PM",
    ]
  }
}

test "the grade and the voltage are the latest measured, and of two at once the last entered" {
  set_time_limit(120s)
  tab = open_at("/parts/S2", with_sensor("S2"))
  for (reading, when, volts, then) in [
    ("2", "06T09:00", "310", "B 310 V"),
    ("0.5", "04T09:00", "300", "B 310 V"),
    ("4", "06T09:00", "320", "C 320 V"),
    ("0.5", "06T09:01", "305", "A 305 V"),
  ] {
    enter(tab, reading, when, volts)
    expect "{shown_grade(tab)} {tab.texts(css(".facts dd"))[1]}" == then
  }

  expect tab.texts(css(".result"))
    == ["A 0.50 µA at 305 V", "C 4 µA at 320 V", "B 2 µA at 310 V", "A 0.50 µA at 300 V"]
}

test "each measurement goes by its own latest reading" {
  set_time_limit(120s)
  var register = with_sensor("S3")
  give(edit register, :sensor, breakdown)
  tab = open_at("/parts/S3", register)
  enter(tab, "0.5", "06T09:00")
  expect shown_grade(tab) == "?"
  for (reading, volts, when, verdict) in [
    ("9", "460", "04T09:00", "Grade B on its latest readings."),
    ("", "399", "05T09:00", "Failed on Breakdown."),
  ] {
    fill(tab, reading, when)
    tab.type("Breakdown (V)", volts)
    tab.click("Save the test")
    expect tab.texts(css(".verdict")) == [verdict]
  }
}

test "a dated failure reaches a sensor's assemblies only if it's the latest" {
  set_time_limit(120s)
  var register = Register()
  for number in 1..=4 { register.add("A{number}", :sensor) }
  register.add("SUP-1", :support)
  stock(edit register, "R1", :readout, :a)
  stock(edit register, "P1", :power, :a)
  tab = open_at("/", register)
  for number in 1..=4 {
    tab.visit("/parts/A{number}")
    enter(tab, "0.5", "04T09:00")
  }

  tab.click("Bench")
  tab.click("Build set 1")
  tab.click("Glue it together")
  record_test(tab, "M-001", "Noise (e⁻)", "600")
  tab.click("Detector")
  tab.click("Mount M-001")
  tab.click("Bolt it on")

  tab.visit("/parts/A1")
  enter(tab, "9", "03T09:00")
  expect shown_grade(tab) == "A" and tab.texts(css(".facts .part")) == ["A M-001", "? SUP-1"]
  tab.click("Detector")
  expect tab.is_visible("No assembly needs attention.")

  tab.visit("/parts/A1")
  enter(tab, "9", "05T09:00")
  expect shown_grade(tab) == "✕" and tab.texts(css(".facts .part")) == ["✕ M-001", "✕ SUP-1"]
}

test "a pasted row is measured when it's pasted" {
  set_time_limit(120s)
  tab = open_at("/parts/S4", with_sensor("S4"))
  enter(tab, "9", "06T09:00")
  tab.click("Parts")
  paste_rows(tab, "Sensor", "S4,0.5,300")
  expect tab.is_disabled("Record them")
  tab.click("These are new readings")
  tab.click("Record them")
  tab.visit("/parts/S4")
  expect shown_grade(tab) == "A"
  enter(tab, "9", "07T09:00")
  expect shown_grade(tab) == "A" and tab.count(css(".result")) == 3
}

test "an old backup's tests were measured when they were recorded" {
  set_time_limit(120s)
  tab = restored(undated_backup)
  tab.visit("/parts/S5")
  expect shown_grade(tab) == "B"
  enter(tab, "9", "05T09:00")
  expect shown_grade(tab) == "B"
  expect tab.texts(css("tbody tr")) == [
    "B 2 µA at 300 V Jan 6, 2027, 9:00 AM",
    "✕ 9 µA at 300 V Jan 5, 2027, 9:00 AM",
    "A 0.50 µA at 300 V Jan 4, 2027, 9:00 AM",
  ]
  enter(tab, "4", "07T09:00")
  expect shown_grade(tab) == "C"
}

test "a module's test from before a replacement in an old backup is saved as void" {
  set_time_limit(120s)
  tab = restored(undated_backup)
  tab.visit("/parts/M-001")
  warning = "This test is void, since it was measured before M-001's parts last changed."
  for (when, then) in [("05T08:59", "?"), ("05T09:00", "A")] {
    tab.click("Record a test")
    tab.type("Noise (e⁻)", "650")
    tab.type("Measured at", "2027-01-{when}")
    expect tab.texts(css(".regrade")) == ["M-001 ? → {then}", "SUP-1 ? → ?"]
    expect tab.texts(css(".regrades .alert")).has(warning) == (then == "?")
    tab.click("Save the test")
    expect shown_grade(tab) == then
  }

  expect tab.texts(css(".result")) == ["A 650 e⁻", "Void 650 e⁻", "Void 600 e⁻"]
}
