import clock { FakeClock }
import test_tabs { BrowserTab, css, open_blank_tab, wait }
import ../rules/fixtures { earning, january, stamp }
import ../rules/parts { Test }
import ../rules/register { Register }
import ../rules/test_results { TestResult }
import ./scene { open_at, saved_text }

with test_tabs
with Clock = FakeClock { ms: january(8, 12).ms() }

// Returns a tab whose dialog has a reading of 5 mV for power board P2.
fn testing_in(zone: Str) -> BrowserTab {
  var register = Register()
  register.add("P2", :power)
  tab = open_blank_tab()
  tab.set_time_zone(zone)
  tab.visit("/nowhere")
  tab.store(:unsent, "register", saved_text(register))
  tab.visit("/parts/P2")
  tab.click("Record a test")
  tab.type("Output ripple (mV)", "5")
  tab
}

fn expect_refusal(tab: BrowserTab, reason: Str) {
  saved = tab.stored(:unsent, "register")
  expect tab.texts(css("dialog [role=alert]")) == [reason] and tab.count(css(".regrade")) == 0
  tab.press_in("Output ripple (mV)", "enter")
  expect tab.is_disabled("Save the test") and tab.stored(:unsent, "register") == saved
}

const in_future = "That time is in the future."

const incomplete =
  "That date and time is incomplete, or doesn't exist. Finish it, or clear all of it."

test "a time in the future is refused, and the field is blank when the dialog next opens" {
  set_time_limit(120s)
  tab = testing_in("UTC")
  for typed in ["2027-01-09T09:00", "2027-01-08T13:00"] {
    tab.type("Measured at", typed)
    expect_refusal(tab, in_future)
  }

  tab.type("Measured at", "2027-01-08T11:59")
  tab.click("Save the test")
  expect tab.texts(css("tbody tr")) == ["A 5 mV Jan 8, 2027, 11:59 AM"]
  expect tab.is_visible("Grade A on its latest test.")
  tab.click("Record a test")
  expect tab.value("Measured at") == ""
}

test "a date with no time, or 30 February, isn't taken for a blank" {
  set_time_limit(120s)
  tab = testing_in("UTC")
  tab.focus("Measured at")
  for key in each("01052027", "023020260900a").chars { tab.press("{key}") }
  expect_refusal(tab, incomplete)

  tab.type("Measured at", "2027-01-05T09:00")
  expect tab.texts(css(".regrade")) == ["P2 ? → A"]
  tab.press_in("Measured at", "backspace")
  expect_refusal(tab, incomplete)
}

test "a time that's cleared again is blank" {
  set_time_limit(120s)
  tab = testing_in("UTC")
  tab.focus("Measured at")
  tab.press("1")
  expect tab.is_disabled("Save the test")
  tab.press("backspace")
  tab.click("Save the test")
  expect tab.texts(css("tbody tr")) == ["A 5 mV Jan 8, 2027, 12:00 PM"]
}

test "a time is in the browser's zone, and is no longer refused once it has come" {
  set_time_limit(120s)
  tab = testing_in("Asia/Tokyo")
  tab.type("Measured at", "2027-01-08T21:01")
  expect_refusal(tab, in_future)
  wait(61s)
  tab.click("Save the test")
  expect (tab.stored(:unsent, "register") else "").contains(`"at":"2027-01-08T12:01:00.000Z"`)
}

test "a time that the clocks skipped is refused, and one that they repeated is the first" {
  set_time_limit(120s)
  tab = testing_in("America/New_York")
  tab.type("Measured at", "9999-12-31T23:59")
  expect_refusal(tab, in_future)
  tab.type("Measured at", "2026-03-08T02:30")
  expect_refusal(tab, "That time doesn't exist, since the clocks went forward.")
  for typed in ["2000-01-01T00:00", "2026-03-08T01:59", "2026-03-08T03:00", "2026-11-01T01:30"] {
    tab.type("Measured at", typed)
    expect tab.is_enabled("Save the test")
  }

  tab.click("Save the test")
  expect (tab.stored(:unsent, "register") else "").contains(`"at":"2026-11-01T05:30:00.000Z"`)
}

const check_year = "That time is before 2000. Check the year."

test "a time before 2000 is refused, with a word about the year" {
  set_time_limit(120s)
  tab = testing_in("UTC")
  tab.focus("Measured at")
  for key in ["0", "1", "0", "5", "2", "7", "tab", "0", "9", "0", "0", "a"] { tab.press(key) }
  expect tab.value("Measured at") == "0027-01-05T09:00"
  expect_refusal(tab, check_year)
  for typed in ["1927-01-05T09:00", "1999-12-31T23:59"] {
    tab.type("Measured at", typed)
    expect_refusal(tab, check_year)
  }

  tab.type("Measured at", "2000-01-01T00:00")
  tab.click("Save the test")
  expect tab.is_visible("Grade A on its latest test.")
}

test "in any zone, each time is either saved or refused with a reason" {
  set_time_limit(120s)
  tab = testing_in(each("Pacific/Kiritimati", "America/Los_Angeles"))
  for year in [1, 99, 207, 999, 1000, 1969, 1999, 2000, 2026, 2028, 9999] {
    for rest in ["01-01T00:00", "12-31T23:59"] {
      saved = tab.stored(:unsent, "register")
      tab.type("Measured at", "{year.zero_pad(4)}-{rest}")
      if not 2000 <= year <= 2026 {
        expect_refusal(tab, if year < 2000 { check_year } else { in_future })
        continue
      }

      tab.click("Save the test")
      expect tab.stored(:unsent, "register") != saved
      tab.click("Record a test")
      tab.type("Output ripple (mV)", "5")
    }
  }
}

test "a test that was saved with an earlier year stays" {
  set_time_limit(120s)
  var register = Register()
  register.add("P2", :power)
  measured = TestResult { ..earning(:power, :a), at: time.parse("1927-01-05T09:00:00Z") }
  register.record("P2", Test { measured, stamp })
  expect open_at("/parts/P2", register).texts(css("tbody tr")) == ["A 10 mV Jan 5, 1927, 9:00 AM"]
}
