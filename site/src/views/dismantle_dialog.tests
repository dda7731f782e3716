import test_tabs { css, open_tab }
import ../rules/fixtures { retest }
import ./scene { open_at, scene }

with test_tabs

test "dismantling a module does what its dialog said" {
  var register = scene()
  retest(edit register, "M2-S1", :failed)
  tab = open_at("/parts/M2-S1", register)
  tab.click("Dismantle M2")
  expect tab.texts(css(".bin h3")) == ["Back to stock (1)", "Lost with the glue (5)"]
  expect tab.texts(css(".reusable strong")) == ["M2-PB"]
  expect tab.texts(css(".lost strong")) == ["M2-S1", "M2-S2", "M2-S3", "M2-S4", "M2-RB"]
  expect tab.is_visible("This voids the tests of SUP.")

  tab.click("Dismantle it")
  for (serial, place) in [
    ("M2-RB", "Lost with the glue of M2"),
    ("M2-PB", "In stock"),
    ("M2", "Dismantled"),
  ] {
    tab.visit("/parts/{serial}")
    expect tab.texts(css(".facts dd")) == [place]
  }
}

test "a support loses only the modules that are ticked" {
  var register = scene()
  retest(edit register, "M2", :failed)
  tab = open_at("/parts/SUP", register)
  tab.click("Dismantle")
  expect tab.texts(css(".bin h3")) == ["Back to stock (6)", "Lost with the glue (0)"]
  expect tab.texts(css(".reusable li"))[..2]
    == ["A M1 module", "✕ M2 module, unusable until it passes"]

  for module in ["M2", "M3", "M3"] { tab.click("Break open {module}") }
  expect tab.texts(css(".reusable strong")) == ["M1", "M2-PB", "M3", "M4", "M5", "M6"]
  tab.click("Dismantle it")
  expect tab.count(css(".cell.open")) == 6
  expect tab.texts(css(".history p")) == [
    "Dismantled SUP and M2: 6 back in stock, 5 lost with the glue. This voided the tests of SUP.",
  ]
}

test "a module can't be dismantled again from another tab" {
  first = open_at("/parts/MC", scene())
  second = open_tab("/parts/MC")
  for tab in [first, second] { tab.click("Dismantle") }
  first.click("Dismantle it")
  expect second.is_disabled("Dismantle it")
  expect second.is_visible("MC has just been changed in another tab.")
  expect first.count(css(".history p")) == 1
}

test "a loose part can be scrapped or deleted" {
  tab = open_at("/parts/C1", scene())
  tab.click("Scrap")
  tab.click("Scrap it")
  expect tab.is_visible("Scrapped") and not tab.is_visible("Delete")
  tab.visit("/parts/RAW")
  tab.click("Delete")
  tab.click("Delete it")
  expect tab.texts(css(".stats dd"))[..2] == ["7", "of 7 in stock"]
}
