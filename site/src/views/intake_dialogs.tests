import test_tabs { BrowserTab, css }
import ../rules/fixtures { retest }
import ../rules/register { Register }
import ./scene { one_module, open_at, scene }

with test_tabs

test "a part gets the next number, unless it's given a serial that's free" {
  tab = open_at("/parts", scene())
  tab.click("Register a part")
  tab.type("Kind of part", "Support")
  tab.type("Its serial", "top")
  tab.press("enter")
  expect tab.is_visible("TOP is already in the register.")
  tab.type("Its serial", "")
  tab.click("Register SUP-001")
  expect tab.texts(css("h1")) == ["Support SUP-001"]
}

test "pasted rows are recorded only once they're all good" {
  tab = open_at("/parts", Register())
  tab.click("Paste rows")
  tab.type("Rows", "s1,0.5,300\ns2,9\ns3")
  expect tab.is_disabled("Record them")
  expect tab.texts(css(".problems li")) == ["Line 2: A sensor has a current and then a voltage."]

  tab.type("Rows", "s1,0.5,300\ns2,9,310\ns3")
  expect tab.is_visible("3 new parts and 2 tests, of which 1 failed.")
  tab.click("Record them")
  expect tab.texts(css(".stats dd"))[..2] == ["1", "of 3 in stock"]
  tab.click("Log")
  expect tab.texts(css(".row-link")) == ["S3", "S2", "S2", "S1", "S1"]
  expect tab.is_visible("Tested S2: 9 µA at 310 V, failed.")
}

test "a pasted retest names the assemblies that it fails" {
  tab = open_at("/parts", scene())
  tab.click("Paste rows")
  tab.type("Rows", "M1-S1,9,100\nM2-S1,1,100\nM3-S1,9,100")
  expect tab.is_visible("This also fails M1, SUP and M3.")
}

const tick = "These are new readings"

fn pasting(register: Register, kind: Str, rows: Str) -> BrowserTab {
  tab = open_at("/parts", register)
  tab.click("Paste rows")
  tab.type("Kind of part", kind)
  tab.paste("Rows", rows)
  tab
}

test "an old sheet raises no grade until it's ticked as new, and a changed list needs a new tick" {
  set_time_limit(120s)
  var register = one_module()
  retest(edit register, "A1", :failed, 300)
  retest(edit register, "A2", :b, 300)
  tab = pasting(register, "Sensor", "A1,0.5,300\nA2,0.5,300\nA3,0.5,300\nA9,0.5,300")
  expect tab.is_disabled("Record them")
  expect tab.texts(css(".raises li")) == ["A1: failed to A", "A2: B to A"]

  tab.click(tick)
  expect tab.is_enabled("Record them")
  tab.type("Rows", "A1,0.5,300\nA3,0.5,300\nA9,0.5,300")
  expect tab.texts(css(".raises li")) == ["A1: failed to A"]
  expect not tab.is_checked(tick) and tab.is_disabled("Record them")

  tab.click(tick)
  tab.click("Record them")
  tab.visit("/parts/A1")
  expect tab.texts(css(".verdict")) == ["Grade A on its latest test."]
  tab.visit("/parts/M-001")
  expect tab.texts(css(".verdict")) == ["Grade B, because of A2."]
}

test "a pasted pass after a void test needs the tick, and a pasted failure doesn't" {
  var register = one_module()
  register.remove("P1")
  register.fit("P1", "M-001", 5)
  tab = pasting(register, "Module", "M-001,600")
  expect tab.is_disabled("Record them")
  expect tab.texts(css(".raises li")) == ["M-001: pending to A"]

  tab.type("Rows", "M-001,1200")
  expect tab.count(css(".raises")) == 0 and not tab.is_visible(tick)
  tab.click("Record them")
  expect tab.is_visible("Tested M-001: 1200 e⁻, failed.")
}
