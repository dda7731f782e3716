import test_tabs { css, open_tab }
import ../rules/fixtures { retest, stamp, stock }
import ./scene { measured_module, open_at, saved_text, scene }
import ./steps { record_reading, record_rows, scan }

with test_tabs

test "a replacement is ranked, loses the glued part and voids the tests around it" {
  var register = scene()
  stock(edit register, "A9", :sensor, :a, 100)
  tab = open_at("/parts/M2", register)
  tab.click("Replace M2-S1")
  expect tab.texts(css(".choice"))[..5] == [
    "B B2 2.50 µA at 102 V Best match",
    "B B1 2.50 µA at 109 V",
    "A A9 1 µA at 100 V Save for the inner ring",
    "C C1 5 µA at 100 V Grade too low",
    "B B3 2.50 µA at 130 V 30 V apart",
  ]
  expect tab.is_visible("This slot calls for grade B, and the other sensors run at 100 V.")
  expect tab.count(css(".choice")) == 9
  expect tab.texts(css("dialog .alert")) == [
    "M2-S1 is glued in. It will be lost, and can never return to stock.",
    "This voids the tests of M2 and SUP.",
  ]

  tab.click("B1")
  tab.click("Glue it in")
  expect tab.texts(css(".piece"))[0] == "B1 B · 109 V"
    and tab.texts(css(".result")) == ["Void 700 e⁻"]
  tab.visit("/parts/M2-S1")
  expect tab.is_visible("Lost with the glue of M2") and not tab.is_visible("Record a test")
}

test "a part that one module is waiting for isn't another's best match, but can be picked" {
  var register = scene()
  register.remove("M2-S1", stamp.at)
  tab = open_at("/parts/M3", register)
  tab.click("Replace M3-S1")
  expect tab.texts(css(".choice"))[..2]
    == ["B B2 2.50 µA at 102 V Held for M2", "B B1 2.50 µA at 109 V Best match"]
  expect tab.is_checked("B1")
  tab.click("B2")
  tab.click("Glue it in")
  expect tab.texts(css(".slots a"))[0] == "B B2"
}

test "an unbolted module keeps its grade, and can go on another support" {
  tab = open_at("/parts/SUP", scene())
  tab.click("Remove M6")
  expect tab.is_visible("M6 will be unbolted, and go back to stock.")
  tab.click("Remove it")
  tab.visit("/parts/TOP")
  tab.click("Fit outer position 4")
  expect tab.texts(css(".choice"))
    == ["C MC 1000 e⁻ Best match", "A M6 700 e⁻ Save for the inner ring"]
  tab.click("Cancel")
  tab.click("Fit inner position 1")
  tab.click("Bolt it on")
  expect tab.texts(css(".slots a")) == ["A M6", "B MB"]
}

test "two tabs can't both fit the same part" {
  first = open_at("/parts/M2", scene())
  second = open_tab("/parts/M3")
  first.click("Replace M2-S1")
  second.click("Replace M3-S1")
  expect first.is_checked("B2") and second.is_checked("B2")
  first.click("Glue it in")
  expect second.is_disabled("Glue it in")
}

test "a dialog that was left open can't tear out another tab's repair" {
  first = open_at("/parts/M2", scene())
  second = open_tab("/parts/M2")
  for tab in [first, second] { tab.click("Replace M2-S1") }
  second.click("B1")
  first.click("Glue it in")
  expect second.is_visible("M2 has just been changed in another tab.")
  expect second.is_disabled("Glue it in")
}

test "a support that has failed has no best match, though a module can still be picked" {
  var register = scene()
  retest(edit register, "TOP", :failed)
  tab = open_at("/parts/TOP", register)
  tab.click("Fit outer position 4")
  expect tab.texts(css(".choice")) == ["C MC 1000 e⁻"] and tab.is_disabled("Bolt it on")
  expect tab.texts(css("dialog .alert")) == [
    "TOP has failed its own test, so no module is suggested for it.",
    "This voids the tests of TOP.",
  ]

  tab.click("MC")
  tab.click("Bolt it on")
  expect tab.texts(css(".slots a")) == ["B MB", "C MC"]
}

test "a scan chooses the part with that serial or none, and only the button glues it in" {
  set_time_limit(120s)
  var register = measured_module()
  for serial in ["A5", "A6", "A7"] { stock(edit register, serial, :sensor, :a, 300) }
  tab = open_at("/parts/M-001", register)
  tab.click("Replace A1")
  expect tab.is_checked("A5")
  scan(tab, "A2")
  expect tab.stored(:unsent, "register") == saved_text(register)
  expect tab.texts(css("dialog [role=alert]")) == ["A2 isn't on offer, so nothing is chosen."]
  expect tab.count(css("dialog :checked")) == 0 and tab.is_disabled("Glue it in")

  for label in ["A6", "a7"] { scan(tab, label) }
  expect tab.is_checked("A7") and tab.count(css("dialog [role=alert]")) == 0
  expect tab.stored(:unsent, "register") == saved_text(register)

  tab.click("Glue it in")
  for (serial, place) in [
    ("A7", "M-001, sensor 1"),
    ("A1", "Lost with the glue of M-001"),
    ("A5", "In stock"),
    ("A6", "In stock"),
  ] {
    tab.visit("/parts/{serial}")
    expect tab.texts(css(".facts dd"))[0] == place
  }
}

test "a scan can choose a part that has warnings, which then holds its module down" {
  set_time_limit(120s)
  var register = measured_module()
  register.fit("M-001", "SUP-1", 0, stamp.at)
  tab = open_at("/parts", register)
  record_rows(tab, "Sensor", "A5,0.5,300\nB1,2,340")
  tab.visit("/parts/M-001")
  tab.click("Replace A1")
  scan(tab, "B1")
  expect tab.is_checked("B1")
  expect tab.texts(css(".choice"))[1] == "B B1 2 µA at 340 V 40 V apart Grade too low"
  tab.click("Glue it in")

  record_reading(tab, "Noise (e⁻)", "600")
  expect tab.texts(css(".verdict")) == ["Grade B, because of B1."]
  tab.click("Detector")
  expect tab.texts(css(".finding")) == ["B M-001 Grade B is too low for the inner ring."]
}
