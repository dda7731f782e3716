import test_tabs { css }
import ./scene { open_at, scene }

with test_tabs

test "a failed retest shows everything that it affects, and a good one clears it" {
  tab = open_at("/parts/M2-S3", scene())
  tab.click("Record a test")
  tab.type("Leakage current (µA)", "7.5")
  expect tab.texts(css(".regrade")) == ["M2-S3 A → ✕", "M2 A → ✕", "SUP A → ✕"]
  tab.click("Save the test")
  tab.reload()
  expect tab.is_visible("Leakage current was 7.50 µA at 100 V, and the limit is 5 µA.")
  expect tab.texts(css(".failure .group")) == [
    "Fails with it ✕ M2 ✕ SUP",
    "Lost if the module is dismantled A M2-S1 A M2-S2 A M2-S4 A M2-RB",
    "Can be unbolted and reused A M2-PB A M1 A M3 A M4 A M5 A M6",
  ]

  tab.click("Record a test")
  tab.type("Leakage current (µA)", "2")
  tab.press("enter")
  expect tab.count(css(".failure")) == 0 and tab.is_visible("Grade B on its latest test.")
}

test "a test that's half filled or canceled isn't saved" {
  tab = open_at("/parts/RAW", scene())
  tab.click("Record a test")
  tab.type("Leakage current (µA)", "1")
  expect tab.is_disabled("Save the test")
  tab.type("Operating voltage (V)", "300")
  expect tab.is_enabled("Save the test")
  for typed in ["-1", "lots", "1.234"] {
    tab.type("Leakage current (µA)", typed)
    expect tab.is_disabled("Save the test")
  }

  tab.press("escape")
  expect tab.is_visible("It hasn't been tested yet.")
}

test "a double click saves one test" {
  tab = open_at("/parts/PB", scene())
  tab.click("Record a test")
  tab.type("Output ripple (mV)", "21")
  tab.double_click("Save the test")
  expect tab.texts(css(".history p")) == ["Tested PB: 21 mV, grade C."]
}
