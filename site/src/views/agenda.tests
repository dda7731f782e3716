import test_tabs { css, open_tab }
import ../rules/fixtures { breakdown, flatness, give, measure, retest, stamp, stock }
import ./scene { measured_module, one_module, open_at, scene }
import ./steps { record_reading, scan }

with test_tabs

const temperature = "Temperature rise (K)"

test "each kind of trouble is listed, with failures first" {
  var register = scene()
  retest(edit register, "M1-S1", :b)
  retest(edit register, "M2-S1", :a, 111)
  retest(edit register, "M3-S1", :a, 110)
  retest(edit register, "M5-RB", :failed)
  retest(edit register, "C1", :failed)
  register.remove("M4-PB", stamp.at)
  expect open_at("/", register).texts(css(".finding")) == [
    "✕ M5-RB Fails on Dead channels, and takes M5 and SUP with it.",
    "B M1 Grade B is too low for the inner ring.",
    "A M2 Its sensors are 11 V apart.",
    "? M4 Has an empty slot. Noise is missing.",
    "✕ SUP Needs a retest, since its parts have changed. Temperature rise is missing.",
  ]
}

test "a module in stock is offered in place of a failed one" {
  var register = scene()
  retest(edit register, "M5", :failed)
  tab = open_at("/", register)
  expect tab.texts(css(".placement")) == ["C MC → SUP, outer position 5, replacing M5 Mount"]
  tab.click("Mount MC")
  tab.click("Bolt it on")
  expect tab.texts(css(".cell .letter")) == ["A", "A", "A", "A", "C", "A", "B"]
  expect tab.texts(css(".rim"))[0] == "SUP · Pending" and tab.count(css(".placement")) == 0
}

test "a failed support doesn't hide a module from a sound one" {
  var register = one_module()
  retest(edit register, "SUP-1", :failed)
  stock(edit register, "SUP-2", :support, :a)
  tab = open_at("/", register)
  expect tab.texts(css(".placement")) == ["A M-001 → SUP-2, inner position 1 Mount"]
  expect tab.texts(css(".ring small"))[0] == "0 mounted · 1 built · 0 matched · 1 short"
  expect tab.count(css(".kept")) == 0
}

test "a module that's left over is kept for a failed support, until that passes" {
  var register = one_module()
  retest(edit register, "SUP-1", :failed)
  tab = open_at("/", register)
  expect tab.texts(css(".kept")) == ["A M-001 is kept for SUP-1, which has failed."]
  expect tab.count(css(".agenda button")) == 0 and not tab.is_visible("Go to the bench")

  tab.visit("/parts/SUP-1")
  record_reading(tab, temperature, "4")
  tab.click("Detector")
  expect tab.texts(css(".placement")) == ["A M-001 → SUP-1, inner position 1 Mount"]
  expect tab.count(css(".kept")) == 0
}

test "a failed support that's dismantled is still a failure, until it passes a test" {
  var register = one_module()
  register.fit("M-001", "SUP-1", 0, stamp.at)
  tab = open_at("/parts/SUP-1", register)
  record_reading(tab, temperature, "24")
  tab.click("Dismantle")
  expect tab.is_visible(
    "The modules come off whole, but the support counts as failed until it passes a test."
  )
  tab.click("Dismantle it")
  tab.click("Detector")
  for _ in 0..2 {
    expect tab.texts(css(".finding .danger"))
      == ["SUP-1 Fails on Temperature rise, as measured before its modules changed."]
    expect tab.texts(css(".rim")) == ["SUP-1 · Pending"]
    expect tab.texts(css(".kept")) == ["A M-001 is kept for SUP-1, which has failed."]
    expect tab.count(css(".agenda button")) == 0
    tab.reload()
  }

  tab.click(css(".finding"))
  expect tab.texts(css(".verdict")) == ["Pending, with 6 slots to fill."]
  expect tab.texts(css(".result")) == ["Void 24 K"]
  expect tab.texts(css(".failure h2, .failure p")) == [
    "Support SUP-1 fails on Temperature rise",
    "Temperature rise was 24 K, and the limit is 12 K.",
    "That reading is void, but the support counts as failed until it has a good one.",
  ]

  record_reading(tab, temperature, "4")
  expect tab.count(css(".failure")) == 0
  tab.click("Detector")
  expect tab.is_visible("No assembly needs attention.")
  expect tab.texts(css(".placement")) == ["A M-001 → SUP-1, inner position 1 Mount"]
}

test "a failed support is still a failure after a module is fitted by hand and taken off" {
  var register = one_module()
  register.add("SUP-2", :support)
  tab = open_at("/parts/SUP-1", register)
  record_reading(tab, temperature, "24")
  tab.click("Fit outer position 4")
  tab.click("M-001")
  tab.click("Bolt it on")
  tab.click("Detector")
  expect tab.texts(css(".finding .danger strong")) == ["SUP-1"]

  tab.click(css(".finding"))
  tab.click("Remove M-001")
  tab.click("Remove it")
  tab.click("Fit inner position 1")
  expect tab.texts(css(".choice")) == ["A M-001 700 e⁻"] and tab.is_disabled("Bolt it on")
  expect tab.texts(css("dialog .alert"))
    == ["SUP-1 has failed its own test, so no module is suggested for it."]
  tab.click("Cancel")
  tab.click("Detector")
  expect tab.texts(css(".placement")) == ["A M-001 → SUP-2, inner position 1 Mount"]
}

test "each measurement that fails or is missing is named" {
  var register = one_module()
  give(edit register, :sensor, breakdown)
  give(edit register, :module, flatness)
  measure(edit register, "A1", [9, 390])
  measure(edit register, "A2", [none, 399])
  measure(edit register, "A3", [none, 500])
  measure(edit register, "M-001", [1200])
  tab = open_at("/", register)
  expect tab.texts(css(".finding")) == [
    "✕ A1 Fails on Leakage current and Breakdown, and takes M-001 with it.",
    "✕ A2 Fails on Breakdown, and takes M-001 with it.",
    "✕ M-001 Fails on Noise. Flatness is missing.",
    "? A4 Needs another test. Breakdown is missing.",
  ]

  tab.visit("/parts/A1")
  expect tab.texts(css(".verdict, .failure h2, .failure p")) == [
    "Failed on Leakage current and Breakdown.",
    "Sensor A1 fails on Leakage current and Breakdown",
    "Leakage current was 9 µA, and the limit is 5 µA.",
    "Breakdown was 390 V, and the limit is 400 V.",
  ]
  tab.visit("/parts/A3")
  expect tab.texts(css(".verdict")) == ["Grade A on its latest readings."]
  tab.visit("/parts/A4")
  expect tab.texts(css(".verdict")) == ["Pending, since Breakdown is missing."]
}

test "a module isn't mounted as suggested once another tab has fitted it by hand" {
  set_time_limit(120s)
  first = open_at("/", measured_module())
  first.click("Mount M-001")
  second = open_tab("/parts/SUP-1")
  second.click("Fit outer position 4")
  expect second.texts(css(".choice")) == ["A M-001 600 e⁻ Save for the inner ring"]
  expect not second.is_checked("M-001")
  scan(second, "m-001")
  second.click("Bolt it on")

  expect first.is_visible("The register has changed, and this is no longer suggested.")
  expect first.is_disabled("Bolt it on")
  second.visit("/parts/M-001")
  expect second.texts(css(".facts dd"))[0] == "SUP-1, outer position 4"
}
