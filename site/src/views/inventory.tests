import test_tabs { css }
import ../rules/fixtures { retest }
import ./scene { open_at, scene }

with test_tabs

test "the stock counts only what's loose and has passed" {
  tab = open_at("/parts", scene())
  expect tab.texts(css(".stats dd"))
    == ["8", "of 9 in stock", "1", "of 1 in stock", "1", "of 1 in stock", "1", "of 1 in stock"]
}

test "a search finds parts by where they're fitted, and outlasts a reload" {
  tab = open_at("/parts", scene())
  tab.type(css("main input[type=search]"), "TOP")
  test_tabs.wait(1s)
  tab.reload()
  expect tab.texts(css(".row-link")) == ["MB", "TOP"]
  expect tab.is_visible("TOP, middle position 2") and tab.is_visible("850 e⁻")
}

test "an assembly is listed with the grade of its worst part" {
  var register = scene()
  retest(edit register, "MB-S1", :failed, 107)
  tab = open_at("/parts?search=TOP", register)
  expect tab.texts(css("td .grade")) == ["✕", "✕"] and tab.is_visible("100–107 V")
}

test "a scanned serial opens that part, and not a longer one" {
  tab = open_at("/parts", scene())
  tab.type("Find a serial", "rb")
  tab.press("enter")
  expect tab.texts(css("h1")) == ["Readout board RB"]
}

test "the tables say when they're empty" {
  tab = open_at("/parts", Register())
  expect tab.is_visible("No parts have been registered yet.")
  tab.click("Log")
  expect tab.is_visible("Nothing has been done yet.")
}

test "the batch filter has one choice for all of a batch's spellings, and each row keeps its own" {
  var register = Register()
  for (serial, batch) in [("A1", "W7"), ("A2", "w7"), ("A3", "W70"), ("A4", "Lot x")] {
    register.add(serial, :sensor, batch)
  }

  tab = open_at("/parts", register)
  tab.click("Filter by Batch")
  expect tab.texts(css("label:has([type=checkbox])")) == ["Lot x 1", "W7 2", "W70 1"]
  tab.click("W7")
  expect tab.texts(css(".row-link")) == ["A1", "A2"]
  expect tab.texts(css("td:nth-child(6)")) == ["W7", "w7"]
}
