import test_tabs { BrowserTab, css }
import ../rules/fixtures {
  bow, breakdown, earning, flatness, give, measure, retest, stamp, stock, stock_module,
}
import ../rules/grades { Grade }
import ../rules/grading { own_grade }
import ../rules/register { Register }
import ../workshop
import ./scene { one_module, open_at, saved_text, scene }
import ./steps { paste_rows, record_test, scan }

with test_tabs

test "a part gets the next number, unless it's given a serial that's free" {
  tab = open_at("/parts", scene())
  tab.click("Register a part")
  tab.type("Kind of part", "Support")
  tab.type("Its serial", "top")
  tab.press("enter")
  expect tab.is_visible("TOP is already in the register.")
  tab.type("Its serial", "")
  tab.click("Register SUP-001")
  expect tab.texts(css("h1")) == ["Support SUP-001"]
}

test "a scan after one that's refused registers its own serial" {
  set_time_limit(120s)
  tab = open_at("/parts", one_module())
  tab.click("Register a part")
  for label in ["A1", "A2", "A9"] { scan(tab, label) }
  expect tab.texts(css("h1")) == ["Sensor A9"]
}

test "pasted rows are recorded only once they're all good" {
  tab = open_at("/parts", Register())
  tab.click("Paste rows")
  tab.type("Rows", "s1,0.5,300\ns2,9\ns3")
  expect tab.is_disabled("Record them")
  expect tab.texts(css(".problems li"))
    == ["Line 2: A sensor's test needs its operating voltage, in cell 3."]

  tab.type("Rows", "s1,0.5,300\ns2,9,310\ns3")
  expect tab.is_visible("3 new parts and 2 tests, of which 1 failed.")
  tab.click("Record them")
  expect tab.texts(css(".stats dd"))[..2] == ["1", "of 3 in stock"]
  tab.click("Log")
  expect tab.texts(css(".row-link")) == ["S3", "S2", "S2", "S1", "S1"]
  expect tab.is_visible("Tested S2: 9 µA at 310 V, failed.")
}

test "a pasted cell may be in quotation marks, but only if they're closed" {
  set_time_limit(120s)
  tab = open_at("/parts", Register())
  paste_rows(tab, "Sensor", `S1,"0,5,300`)
  expect tab.texts(css(".problems li")) == ["Line 1: A quotation mark is out of place."]
  expect tab.is_disabled("Record them")

  tab.type("Rows", `"S1","0,5",300` + "\nS2,2,310")
  tab.click("Record them")
  expect tab.is_visible("Added 4 entries to the log.")
  for (serial, result) in [("S1", "A 0.50 µA at 300 V"), ("S2", "B 2 µA at 310 V")] {
    tab.visit("/parts/{serial}")
    expect tab.texts(css(".result")) == [result]
  }
}

test "a pasted retest names the assemblies that it fails" {
  tab = open_at("/parts", scene())
  tab.click("Paste rows")
  tab.type("Rows", "M1-S1,9,100\nM2-S1,1,100\nM3-S1,9,100")
  expect tab.is_visible("This also fails M1, SUP and M3.")
}

const tick = "These are new readings"

fn pasting(register: Register, kind: Str, rows: Str) -> BrowserTab {
  tab = open_at("/parts", register)
  paste_rows(tab, kind, rows)
  tab
}

test "an old sheet raises no grade until it's ticked as new, and a changed list needs a new tick" {
  set_time_limit(120s)
  var register = one_module()
  retest(edit register, "A1", :failed, 300)
  retest(edit register, "A2", :b, 300)
  tab = pasting(register, "Sensor", "A1,0.5,300\nA2,0.5,300\nA3,0.5,300\nA9,0.5,300")
  expect tab.is_disabled("Record them")
  expect tab.texts(css(".raises li"))
    == ["A1: Leakage current, failed to A", "A2: Leakage current, B to A"]

  tab.click(tick)
  expect tab.is_enabled("Record them")
  tab.type("Rows", "A1,0.5,300\nA3,0.5,300\nA9,0.5,300")
  expect tab.texts(css(".raises li")) == ["A1: Leakage current, failed to A"]
  expect not tab.is_checked(tick) and tab.is_disabled("Record them")

  tab.click(tick)
  tab.click("Record them")
  tab.visit("/parts/A1")
  expect tab.texts(css(".verdict")) == ["Grade A on its latest test."]
  tab.visit("/parts/M-001")
  expect tab.texts(css(".verdict")) == ["Grade B, because of A2."]
}

test "a pasted pass after a void test needs the tick, and a pasted failure doesn't" {
  var register = one_module()
  register.remove("P1", stamp.at)
  register.fit("P1", "M-001", 5, stamp.at)
  tab = pasting(register, "Module", "M-001,600")
  expect tab.is_disabled("Record them")
  expect tab.texts(css(".raises li")) == ["M-001: Noise, pending to A"]

  tab.type("Rows", "M-001,1200")
  expect tab.count(css(".raises")) == 0 and not tab.is_visible(tick)
  tab.click("Record them")
  expect tab.is_visible("Tested M-001: 1200 e⁻, failed.")
}

fn saved_register(tab: BrowserTab) -> Register {
  saved = workshop.read_backup(tab.stored(:unsent, "register") else "") else panic("it's saved")
  saved.book.register
}

test "the tick goes by measurement, and isn't needed for a measurement's first reading" {
  set_time_limit(120s)
  var register = Register()
  give(edit register, :sensor, breakdown)
  for serial in ["S1", "S2"] { register.add(serial, :sensor) }
  measure(edit register, "S1", [9, 390])
  measure(edit register, "S2", [0.5])
  tab = pasting(register, "Sensor", "S1,0.5,,300\nS2,,520,300")
  expect tab.texts(css(".columns-named li"))
    == ["Serial", "Leakage current (µA)", "Breakdown (V)", "Operating voltage (V)"]
  expect tab.texts(css(".raises li")) == ["S1: Leakage current, failed to A"]
  expect tab.is_disabled("Record them")
  tab.click(tick)
  tab.click("Record them")
  expect saved_register(tab).grade("S2") == :a
  tab.visit("/parts/S1")
  expect tab.texts(css(".verdict")) == ["Failed on Breakdown."]

  record_test(tab, "S1", "Breakdown (V)", "460")
  expect tab.texts(css(".verdict")) == ["Grade B on its latest readings."]
}

test "a row that renews one void reading leaves the other missing" {
  set_time_limit(120s)
  var register = one_module()
  give(edit register, :module, flatness)
  measure(edit register, "M-001", [600, 40])
  expect register.grade("M-001") == :a
  register.remove("P1", stamp.at)
  register.fit("P1", "M-001", 5, stamp.at)
  tab = pasting(register, "Module", "M-001,600")
  expect tab.texts(css(".raises li")) == ["M-001: Noise, pending to A"]
  expect tab.is_disabled("Record them")
  tab.click(tick)
  tab.click("Record them")
  tab.visit("/parts/M-001")
  expect tab.texts(css(".verdict")) == ["Pending, since Flatness is missing."]

  record_test(tab, "M-001", "Flatness (µm)", "120")
  expect tab.texts(css(".verdict")) == ["Grade C on its latest readings."]
}

// There's a module for each state that a part's tests can be in, and each grade that a row can
// give.
test "the parts that are listed are exactly the tested ones whose grade then goes up" {
  set_time_limit(120s)
  outcomes = [Grade.a, :b, :c, :failed]
  var register = Register(), rows = List<Text>()
  for now in outcomes {
    var serials: List<Text> = ["NEW-{now.rank}", "RAW-{now.rank}"]
    register.add(serials[1], :module)
    for was in outcomes {
      (valid, void) = ("VALID-{was.rank}-{now.rank}", "VOID-{was.rank}-{now.rank}")
      stock(edit register, valid, :module, was)
      stock_module(edit register, void, :a)
      retest(edit register, void, was)
      register.remove("{void}-PB", stamp.at)
      serials += [valid, void]
    }

    rows += serials.map(it => "{it},{earning(:module, now).readings[0].1}")
  }

  tab = pasting(register, "Module", rows.join("\n"))
  listed = tab.texts(css(".raises li")).map(line => Text(line.cut(':').0))
  if not listed.is_empty() { tab.click(tick) }
  tab.click("Record them")
  after = saved_register(tab)
  raised = register.select(
    was => not was.tests.is_empty()
      and own_grade(after.parts[was.serial], register.criteria).rank
        > own_grade(was, register.criteria).rank
  )
  expect raised.size == 18 and listed.sorted() == raised.map(part => part.serial)
}

// A tab that the browser has frozen doesn't hear of another's work.
test "rows don't clear a failure that another tab records while the dialog is open" {
  set_time_limit(120s)
  var register = one_module()
  retest(edit register, "A2", :b, 300)
  is_ticked = each(false, true)
  tab = pasting(register, "Sensor", if is_ticked { "A1,0.5,300\nA2,0.5,300" } else { "A1,0.5,300" })
  if tab.is_visible(tick) { tab.click(tick) }

  retest(edit register, "A1", :failed, 300)
  is_heard = each(true, false)
  tab.store(:unsent, "register", saved_text(register), is_heard: is_heard)
  if not is_heard { tab.click("Record them") }
  expect saved_register(tab).grade("A1") == :failed
  expect tab.is_disabled("Record them") and not tab.is_checked(tick)
  expect tab.texts(css(".raises li"))[0] == "A1: Leakage current, failed to A"
}

test "the tick doesn't come back with the list that it was for" {
  var register = one_module()
  retest(edit register, "P1", :b)
  tab = pasting(register, "Power board", "P1,1")
  tab.click(tick)
  tab.paste("Rows", "0")
  expect tab.value("Rows") == "P1,10" and tab.is_checked(tick)
  tab.paste("Rows", "0")
  expect tab.count(css(".raises")) == 0
  tab.press("backspace")
  expect tab.texts(css(".raises li")) == ["P1: Output ripple, B to A"] and not tab.is_checked(tick)
}

test "rows aren't recorded under headings that aren't the dialog's" {
  set_time_limit(120s)
  var register = Register()
  give(edit register, :sensor, bow)
  tab = pasting(register, "Sensor", "")
  for (headings, wrong) in [
    ("Serial,Bow,Leakage current (µA),Operating voltage (V)", "Bow"),
    ("Serial,Leakage current (mA),Bow,Operating voltage (V)", "Leakage current (mA)"),
    ("Serial,I,B,V", "I"),
  ] {
    tab.type("Rows", "{headings}\nS2,0.5,9,300")
    expect tab.is_disabled("Record them")
    expect tab.texts(css(".problems li"))
      == ["Line 1: The headings have “{wrong}” where “Leakage current (µA)” belongs."]
  }

  tab.type("Rows", "serial, LEAKAGE CURRENT ,Bow\nS2,9,0.5,300")
  tab.click("Record them")
  tab.visit("/parts/S2")
  expect tab.texts(css(".verdict")) == ["Failed on Leakage current."]
}
