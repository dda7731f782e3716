import test_tabs { css }
import ../rules/criteria { Measurement }
import ../rules/fixtures { breakdown, give, measure }
import ../rules/register { Register }
import ./scene { open_at, saved_text, scene }
import ./steps { accept_button }

with test_tabs

test "a failed retest shows everything that it affects, and a good one clears it" {
  tab = open_at("/parts/M2-S3", scene())
  tab.click("Record a test")
  tab.type("Leakage current (µA)", "7.5")
  expect tab.texts(css(".regrade")) == ["M2-S3 A → ✕", "M2 A → ✕", "SUP A → ✕"]
  tab.click("Save the test")
  tab.reload()
  expect tab.is_visible("Leakage current was 7.50 µA at 100 V, and the limit is 5 µA.")
  expect tab.texts(css(".failure .group")) == [
    "Fails with it ✕ M2 ✕ SUP",
    "Lost if the module is dismantled A M2-S1 A M2-S2 A M2-S4 A M2-RB",
    "Can be unbolted and reused A M2-PB A M1 A M3 A M4 A M5 A M6",
  ]

  tab.click("Record a test")
  tab.type("Leakage current (µA)", "2")
  tab.press("enter")
  expect tab.count(css(".failure")) == 0 and tab.is_visible("Grade B on its latest test.")
}

test "a test that's half filled or canceled isn't saved" {
  tab = open_at("/parts/RAW", scene())
  tab.click("Record a test")
  tab.type("Leakage current (µA)", "1")
  expect tab.is_disabled("Save the test")
  tab.type("Operating voltage (V)", "300")
  expect tab.is_enabled("Save the test")
  for typed in ["-1", "lots", "1.234"] {
    tab.type("Leakage current (µA)", typed)
    expect tab.is_disabled("Save the test")
  }

  tab.press("escape")
  expect tab.is_visible("It hasn't been tested yet.")
}

test "a double click saves one test" {
  tab = open_at("/parts/PB", scene())
  tab.click("Record a test")
  tab.type("Output ripple (mV)", "21")
  tab.double_click("Save the test")
  expect tab.texts(css(".history p")) == ["Tested PB: 21 mV, grade C."]
}

test "a test has any of its kind's readings, but not none, and the rest stay as they were" {
  var register = Register()
  give(edit register, :sensor, breakdown)
  register.add("S1", :sensor)
  measure(edit register, "S1", [0.5])
  tab = open_at("/parts/S1", register)
  expect tab.texts(css(".standing header"))
    == ["Leakage current (µA) A 0.50 µA", "Breakdown (V) Missing"]
  expect tab.texts(css(".scale span"))[4..] == ["A ≥ 500", "B ≥ 450", "C ≥ 400", "Failed"]

  tab.click("Record a test")
  expect tab.value("Operating voltage (V)") == "300" and tab.is_disabled("Save the test")
  tab.type("Breakdown (V)", "460")
  expect tab.texts(css(".regrade")) == ["S1 ? → B"]
  tab.click("Save the test")
  expect tab.texts(css(".standing header"))
    == ["Leakage current (µA) A 0.50 µA", "Breakdown (V) B 460 V"]
  expect tab.texts(css(".result"))
    == ["B Breakdown 460 V, operating at 300 V", "A Leakage current 0.50 µA, operating at 300 V"]

  tab.click("Parts")
  expect tab.is_visible("Leakage current 0.50 µA, Breakdown 460 V, operating at 300 V")
}

test "a reading that's mistyped isn't taken for a blank" {
  var register = Register()
  give(edit register, :sensor, breakdown)
  register.add("S1", :sensor)
  tab = open_at("/parts/S1", register)
  tab.click("Record a test")
  tab.type("Operating voltage (V)", "300")
  tab.type("Leakage current (µA)", each("9.123", "9 µA", "-9"))
  tab.type("Breakdown (V)", "520")
  tab.press("enter")
  tab.click("Save the test")
  expect tab.is_visible("It hasn't been tested yet.") and tab.is_visible("Test of S1")
}

// A tab that the browser has frozen doesn't hear of another's work.
test "a reading in µA isn't recorded once another tab has put sensors in nA" {
  set_time_limit(120s)
  var register = Register()
  register.add("S1", :sensor)
  is_pasted = each(false, true)
  tab = open_at(if is_pasted { "/parts" } else { "/parts/S1" }, register)
  if is_pasted {
    tab.click("Paste rows")
    tab.type("Rows", "S1,0.5,300")
  } else {
    tab.click("Record a test")
    tab.type("Leakage current (µA)", "0.5")
    tab.type("Operating voltage (V)", "300")
  }

  is_heard = each(true, false)
  give(edit register, :module, fixtures.flatness)
  tab.store(:unsent, "register", saved_text(register))
  expect tab.is_enabled(accept_button)

  register.revise(:sensor, [Measurement { ..register.criteria.sensor[0], unit: "nA" }])
  tab.store(:unsent, "register", saved_text(register), is_heard: is_heard)
  if not is_heard { tab.click(accept_button) }
  expect tab.stored(:unsent, "register") == saved_text(register) and tab.is_disabled(accept_button)
  expect tab.texts(css("dialog [role=alert]")) == [
    "Another tab has changed these parts' criteria, so nothing was recorded. Cancel, and start again.",
  ]
}
