// An optional measurement whose failure is void counts as missing.
import clock { FakeClock }
import test_tabs { BrowserTab, css }
import ../rules/criteria { Measurement }
import ../rules/fixtures { bow, give, january, measure, stamp, stock }
import ../rules/register { Register }
import ./scene { measured_module, open_at }
import ./steps { paste_rows, record_test, shown_grade }

with test_tabs
with Clock = FakeClock { ms: january(8, 12).ms() }

fn with_optional_bow() -> Register {
  var register = measured_module()
  give(edit register, :module, Measurement { ..bow, is_required: false })
  register
}

fn replace_and_retest(tab: BrowserTab, board: Str) {
  tab.click("Replace {board}")
  tab.click("Bolt it on")
  record_test(tab, "M-001", "Noise (e⁻)", "600")
}

test "an optional measurement that failed before a repair is missing until it's taken again" {
  set_time_limit(120s)
  var register = with_optional_bow()
  stock(edit register, "P2", :power, :a)
  tab = open_at("/", register)
  expect tab.is_visible("Mount M-001")
  record_test(tab, "M-001", "Bow", "40")
  replace_and_retest(tab, "P1")
  for _ in 0..2 {
    expect tab.texts(css(".verdict")) == ["Pending, since Bow is missing."]
    expect tab.texts(css(".standing header")) == ["Noise (e⁻) A 600 e⁻", "Bow Missing"]
    tab.click("Detector")
    expect tab.texts(css(".finding"))
      == ["? M-001 Needs a retest, since its parts have changed. Bow is missing."]
    expect not tab.is_visible("Mount M-001")
    tab.visit("/parts/M-001")
  }

  record_test(tab, "M-001", "Bow", "15")
  expect shown_grade(tab) == "B"
  replace_and_retest(tab, "P2")
  expect shown_grade(tab) == "A"
  expect tab.texts(css(".standing header"))[1] == "Bow Optional, with no valid reading"
}

test "an optional failure that's entered as void is missing, until its limit is loosened" {
  set_time_limit(120s)
  var register = with_optional_bow()
  register.date_change("M-001", january(8))
  tab = open_at("/parts/M-001", register)
  tab.click("Record a test")
  tab.type("Bow", "40")
  tab.type("Measured at", "2027-01-06T09:00")
  expect tab.texts(css(".regrade")) == ["M-001 A → ?"]
  tab.click("Save the test")
  expect shown_grade(tab) == "?" and tab.texts(css(".result")).has("Void Bow 40")

  tab.click("Criteria")
  tab.click("Edit the criteria for modules")
  tab.type("Limit for C 2", "40")
  tab.click("Preview the change")
  expect tab.texts(css(".listed li")) == ["M-001: pending to A"]
  tab.click("Save the criteria")
  tab.visit("/parts/M-001")
  expect shown_grade(tab) == "A"
}

test "a support doesn't pass while an optional measurement's failure is void" {
  set_time_limit(120s)
  var register = fixtures.full_support()
  give(edit register, :support, Measurement { ..bow, is_required: false })
  measure(edit register, "SUP", [none, 40])
  register.remove("M6", january(1))
  register.fit("M6", "SUP", 5, january(1))
  measure(edit register, "SUP", [4])
  tab = open_at("/parts/SUP", register)
  expect tab.texts(css(".verdict")) == ["Pending, since Bow is missing."]
  tab.click("Detector")
  expect tab.texts(css(".finding"))
    == ["? SUP Fails on Bow, as measured before its modules changed."]
}

test "a repaired module counts as mounted, but not as suitable until its void failure is retaken" {
  set_time_limit(120s)
  var register = with_optional_bow()
  register.fit("M-001", "SUP-1", 0, stamp.at)
  stock(edit register, "P2", :power, :a)
  measure(edit register, "P2", [5])
  tab = open_at("/", register)
  record_test(tab, "M-001", "Bow", "40")
  tab.click("Detector")
  expect tab.texts(css(".ring small"))[0] == "0 mounted · 0 built · 0 matched · 1 short"

  tab.visit("/parts/M-001")
  replace_and_retest(tab, "P1")
  tab.click("Detector")
  expect tab.texts(css(".ring small"))[0] == "1 mounted · 0 built · 0 matched · 0 short"
  expect tab.is_visible("0 of 6 positions have a suitable module.")

  tab.click("Parts")
  paste_rows(tab, "Module", "M-001,,5")
  expect tab.texts(css(".raises li")) == ["M-001: Bow, pending to A"]
  expect tab.is_disabled("Record them")
  tab.click("These are new readings")
  tab.click("Record them")
  tab.click("Detector")
  expect tab.is_visible("M-001: grade A")
  expect tab.is_visible("1 of 6 positions have a suitable module.")
}
