import clock { FakeClock }
import test_tabs { BrowserTab, css, open_tab }
import ../rules/criteria { Gauge }
import ../rules/fixtures { bow, breakdown, give, january, measure, stock, with_sensor }
import ../rules/register { Register }
import ./scene { measured_module, open_at, undated_backup }
import ./steps { backup_of, paste_rows, record_test, restoring }

with test_tabs
with Clock = FakeClock { ms: january(8, 12).ms() }

const leakage = "Leakage current (µA)"

// Fills in a sensor's test. `when` is a day of January and a time, as in "05T09:00", or is blank.
fn fill(tab: BrowserTab, reading: Str, when: Str, volts: Str = "300") {
  tab.click("Record a test")
  tab.type(leakage, reading)
  tab.type("Operating voltage (V)", volts)
  if not when.is_empty() { tab.type("Measured at", "2027-01-{when}") }
}

fn enter(tab: BrowserTab, reading: Str, when: Str, volts: Str = "300") {
  fill(tab, reading, when, volts)
  tab.click("Save the test")
}

fn grade(tab: BrowserTab) -> Text { tab.texts(css(".emblem")).join("") }

fn restored(backup: Str) -> BrowserTab {
  tab = restoring(backup)
  tab.click("Replace it")
  tab
}

test "a pass that's entered late doesn't hide a later failure, here or in a backup" {
  set_time_limit(120s)
  first = open_at("/parts/S1", with_sensor("S1"))
  enter(first, "9", "")
  fill(first, "0.5", "05T09:00")
  expect first.texts(css(".regrade")) == ["S1 ✕ → ✕"]
  first.click("Save the test")
  expect grade(first) == "✕"

  for tab in [first, restored(backup_of(first))] {
    tab.visit("/parts/S1")
    expect grade(tab) == "✕"
    expect tab.texts(css("tbody tr"))
      == ["✕ 9 µA at 300 V Jan 8, 2027, 12:00 PM", "A 0.50 µA at 300 V Jan 5, 2027, 9:00 AM"]
    tab.visit("/log")
    expect tab.texts(css("tbody tr")) == [
      "S1 Tested S1: 0.50 µA at 300 V, grade A. A later reading of Leakage current counts instead. Because of Leakage current, it's failed overall. Measured on Jan 5, 2027, 9:00 AM. Jan 8, 2027, 12:00 PM",
      "S1 Tested S1: 9 µA at 300 V, failed. Jan 8, 2027, 12:00 PM",
    ]
  }
}

test "the grade and the voltage are the latest measured, and of two at once the last entered" {
  set_time_limit(120s)
  tab = open_at("/parts/S2", with_sensor("S2"))
  for (reading, when, volts, then) in [
    ("2", "06T09:00", "310", "B 310 V"),
    ("0.5", "04T09:00", "300", "B 310 V"),
    ("4", "06T09:00", "320", "C 320 V"),
    ("0.5", "06T09:01", "305", "A 305 V"),
  ] {
    enter(tab, reading, when, volts)
    expect "{grade(tab)} {tab.texts(css(".facts dd"))[1]}" == then
  }

  expect tab.texts(css(".result"))
    == ["A 0.50 µA at 305 V", "C 4 µA at 320 V", "B 2 µA at 310 V", "A 0.50 µA at 300 V"]
}

test "each measurement goes by its own latest reading" {
  set_time_limit(120s)
  var register = with_sensor("S3")
  give(edit register, :sensor, breakdown)
  tab = open_at("/parts/S3", register)
  enter(tab, "0.5", "06T09:00")
  expect grade(tab) == "?"
  for (reading, volts, when, verdict) in [
    ("9", "460", "04T09:00", "Grade B on its latest readings."),
    ("", "399", "05T09:00", "Failed on Breakdown."),
  ] {
    fill(tab, reading, when)
    tab.type("Breakdown (V)", volts)
    tab.click("Save the test")
    expect tab.texts(css(".verdict")) == [verdict]
  }
}

test "a dated failure reaches a sensor's assemblies only if it's the latest" {
  set_time_limit(120s)
  var register = Register()
  for number in 1..=4 { register.add("A{number}", :sensor) }
  register.add("SUP-1", :support)
  fixtures.stock(edit register, "R1", :readout, :a)
  fixtures.stock(edit register, "P1", :power, :a)
  tab = open_at("/", register)
  for number in 1..=4 {
    tab.visit("/parts/A{number}")
    enter(tab, "0.5", "04T09:00")
  }

  tab.click("Bench")
  tab.click("Build set 1")
  tab.click("Glue it together")
  record_test(tab, "M-001", "Noise (e⁻)", "600")
  tab.click("Detector")
  tab.click("Mount M-001")
  tab.click("Bolt it on")

  tab.visit("/parts/A1")
  enter(tab, "9", "03T09:00")
  expect grade(tab) == "A" and tab.texts(css(".facts .part")) == ["A M-001", "? SUP-1"]
  tab.click("Detector")
  expect tab.is_visible("No assembly needs attention.")

  tab.visit("/parts/A1")
  enter(tab, "9", "05T09:00")
  expect grade(tab) == "✕" and tab.texts(css(".facts .part")) == ["✕ M-001", "✕ SUP-1"]
}

test "a pasted row is measured when it's pasted" {
  set_time_limit(120s)
  tab = open_at("/parts/S4", with_sensor("S4"))
  enter(tab, "9", "06T09:00")
  tab.click("Parts")
  paste_rows(tab, "Sensor", "S4,0.5,300")
  expect tab.is_disabled("Record them")
  tab.click("These are new readings")
  tab.click("Record them")
  tab.visit("/parts/S4")
  expect grade(tab) == "A"
  enter(tab, "9", "07T09:00")
  expect grade(tab) == "A" and tab.count(css(".result")) == 3
}

test "an old backup's tests were measured when they were recorded" {
  set_time_limit(120s)
  tab = restored(undated_backup)
  tab.visit("/parts/S5")
  expect grade(tab) == "B"
  enter(tab, "9", "05T09:00")
  expect grade(tab) == "B"
  expect tab.texts(css("tbody tr")) == [
    "B 2 µA at 300 V Jan 6, 2027, 9:00 AM",
    "✕ 9 µA at 300 V Jan 5, 2027, 9:00 AM",
    "A 0.50 µA at 300 V Jan 4, 2027, 9:00 AM",
  ]
  enter(tab, "4", "07T09:00")
  expect grade(tab) == "C"
}

test "a module's test from before a replacement in an old backup is saved as void" {
  set_time_limit(120s)
  tab = restored(undated_backup)
  tab.visit("/parts/M-001")
  warning = "This test is void, since it was measured before M-001's parts last changed."
  for (when, then) in [("05T08:59", "?"), ("05T09:00", "A")] {
    tab.click("Record a test")
    tab.type("Noise (e⁻)", "650")
    tab.type("Measured at", "2027-01-{when}")
    expect tab.texts(css(".regrade")) == ["M-001 ? → {then}", "SUP-1 ? → ?"]
    expect tab.texts(css(".regrades .alert")).has(warning) == (then == "?")
    tab.click("Save the test")
    expect grade(tab) == then
  }

  expect tab.texts(css(".result")) == ["A 650 e⁻", "Void 650 e⁻", "Void 600 e⁻"]
}

fn with_optional_bow() -> Register {
  var register = measured_module()
  give(edit register, :module, Gauge { ..bow, is_required: false })
  register
}

fn replace_and_retest(tab: BrowserTab, board: Str) {
  tab.click("Replace {board}")
  tab.click("Bolt it on")
  record_test(tab, "M-001", "Noise (e⁻)", "600")
}

test "an optional measurement that failed before a repair is missing until it's taken again" {
  set_time_limit(120s)
  var register = with_optional_bow()
  stock(edit register, "P2", :power, :a)
  tab = open_at("/", register)
  expect tab.is_visible("Mount M-001")
  record_test(tab, "M-001", "Bow", "40")
  replace_and_retest(tab, "P1")
  for _ in 0..2 {
    expect tab.texts(css(".verdict")) == ["Pending, since Bow is missing."]
    expect tab.texts(css(".standing header")) == ["Noise (e⁻) A 600 e⁻", "Bow Missing"]
    tab.click("Detector")
    expect tab.texts(css(".finding"))
      == ["? M-001 Needs a retest, since its parts have changed. Bow is missing."]
    expect not tab.is_visible("Mount M-001")
    tab.visit("/parts/M-001")
  }

  record_test(tab, "M-001", "Bow", "15")
  expect grade(tab) == "B"
  replace_and_retest(tab, "P2")
  expect grade(tab) == "A"
  expect tab.texts(css(".standing header"))[1] == "Bow Optional, with no valid reading"
}

test "an optional failure that's entered as void is missing, until its limit is loosened" {
  set_time_limit(120s)
  var register = with_optional_bow()
  register.date_change("M-001", january(8))
  tab = open_at("/parts/M-001", register)
  tab.click("Record a test")
  tab.type("Bow", "40")
  tab.type("Measured at", "2027-01-06T09:00")
  expect tab.texts(css(".regrade")) == ["M-001 A → ?"]
  tab.click("Save the test")
  expect grade(tab) == "?" and tab.texts(css(".result")).has("Void Bow 40")

  tab.click("Criteria")
  tab.click("Edit the criteria for modules")
  tab.type("Limit for C 2", "40")
  tab.click("Preview the change")
  expect tab.texts(css(".listed li")) == ["M-001: pending to A"]
  tab.click("Save the criteria")
  tab.visit("/parts/M-001")
  expect grade(tab) == "A"
}

test "a support doesn't pass while an optional measurement's failure is void" {
  set_time_limit(120s)
  var register = fixtures.full_support()
  give(edit register, :support, Gauge { ..bow, is_required: false })
  measure(edit register, "SUP", [none, 40])
  register.remove("M6", january(1))
  register.fit("M6", "SUP", 5, january(1))
  measure(edit register, "SUP", [4])
  tab = open_at("/parts/SUP", register)
  expect tab.texts(css(".verdict")) == ["Pending, since Bow is missing."]
  tab.click("Detector")
  expect tab.texts(css(".finding"))
    == ["? SUP Fails on Bow, as measured before its modules changed."]
}
