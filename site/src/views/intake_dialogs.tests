import test_tabs { css }
import ../rules/register { Register }
import ./scene { open_at, scene }

with test_tabs

test "a part gets the next number, unless it's given a serial that's free" {
  tab = open_at("/parts", scene())
  tab.click("Register a part")
  tab.type("Kind of part", "Support")
  tab.type("Its serial", "top")
  tab.press("enter")
  expect tab.is_visible("TOP is already in the register.")
  tab.type("Its serial", "")
  tab.click("Register SUP-001")
  expect tab.texts(css("h1")) == ["Support SUP-001"]
}

test "pasted rows are recorded only once they're all good" {
  tab = open_at("/parts", Register())
  tab.click("Paste rows")
  tab.type("Rows", "s1,0.5,300\ns2,9\ns3")
  expect tab.is_disabled("Record them")
  expect tab.texts(css(".problems li")) == ["Line 2: A sensor has a current and then a voltage."]

  tab.type("Rows", "s1,0.5,300\ns2,9,310\ns3")
  expect tab.is_visible("3 new parts and 2 tests, of which 1 failed.")
  tab.click("Record them")
  expect tab.texts(css(".stats dd"))[..2] == ["1", "of 3 in stock"]
  tab.click("Log")
  expect tab.texts(css(".row-link")) == ["S3", "S2", "S2", "S1", "S1"]
  expect tab.is_visible("Tested S2: 9 µA at 310 V, failed.")
}

test "a pasted retest names the assemblies that it fails" {
  tab = open_at("/parts", scene())
  tab.click("Paste rows")
  tab.type("Rows", "M1-S1,9,100\nM2-S1,1,100\nM3-S1,9,100")
  expect tab.is_visible("This also fails M1, SUP and M3.")
}
