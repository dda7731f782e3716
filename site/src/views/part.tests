import test_tabs { css, open_blank_tab }
import ../rules/fixtures { earning, january, retest, stamp }
import ../rules/logbook { Job, Logbook }
import ../rules/parts { Stamp }
import ../rules/test_results { TestResult }
import ./scene { book_text, open_at, scene }

with test_tabs

test "a module on the disc leads to its parts, and says which one sets its grade" {
  var register = scene()
  retest(edit register, "M2-S3", :b, 104)
  tab = open_at("/", register)
  tab.click("M2: grade B")
  expect tab.texts(css(".verdict")) == ["Grade B, because of M2-S3."]
  expect tab.texts(css(".facts dd")) == ["SUP, middle position 2", "B SUP", "100–104 V"]
  expect tab.texts(css(".piece")) == [
    "M2-S1 A · 100 V", "M2-S2 A · 100 V", "M2-S3 B · 104 V", "M2-S4 A · 100 V", "M2-RB A",
    "M2-PB A",
  ]
  expect tab.texts(css(".slots li > div:first-child"))[2]
    == "B M2-S3 Sensor 3 · glued · 2.50 µA at 104 V"

  tab.click(css(".slots a", text: "B M2-S3"))
  expect tab.texts(css(".result")) == ["B 2.50 µA at 104 V", "A 1 µA at 100 V"]
  expect tab.texts(css(".piece:not(.faded)")) == ["M2-S3 B · 104 V"]
}

test "a void test is shown as void" {
  var register = scene()
  register.remove("M2-PB", stamp.at)
  tab = open_at("/parts/SUP", register)
  expect tab.texts(css(".result")) == ["Void 5 K"] and tab.count(css(".needle")) == 0
  expect tab.is_visible("Pending, since its parts have changed and its tests are void.")
  tab.visit("/parts/M2")
  expect tab.is_visible("Pending, with 1 slot to fill.")
}

test "the tests and the log say when each was measured, in the reader's time zone" {
  jobs: List<Job> = [
    :add("P", :power, ""),
    :record("P", earning(:power, :b)),
    :record("P", TestResult { ..earning(:power, :b), note: "Vendor's", at: january(5, 20, 30) }),
  ]
  book = Logbook().after(jobs, Stamp { at: january(8, 12) })
  tab = open_blank_tab()
  tab.set_time_zone("Asia/Tokyo")
  tab.visit("/nowhere")
  tab.store(:unsent, "register", book_text(book))
  tab.visit("/parts/P")
  expect tab.texts(css("tbody tr"))
    == ["B 20 mV Jan 8, 2027, 9:00 PM", "B 20 mV Vendor's Jan 6, 2027, 5:30 AM"]

  dated = "Tested P: 20 mV, grade B. A later reading of Output ripple counts instead. Measured on Jan 6, 2027, 5:30 AM."
  expect tab.texts(css(".history p"))[..2] == [dated, "Tested P: 20 mV, grade B."]
  tab.visit("/log")
  expect tab.texts(css("tbody tr"))[0] == "P {dated} Jan 8, 2027, 9:00 PM"
}

test "a serial that isn't there says so" {
  expect open_at("/parts/NOPE", scene()).is_visible("NOPE isn't in the register")
}
