import test_tabs { css }
import ../rules/fixtures { retest, stock }
import ./scene { one_module, open_at, scene }

with test_tabs

test "each kind of trouble is listed, with failures first" {
  var register = scene()
  retest(edit register, "M1-S1", :b)
  retest(edit register, "M2-S1", :a, 111)
  retest(edit register, "M3-S1", :a, 110)
  retest(edit register, "M5-RB", :failed)
  retest(edit register, "C1", :failed)
  register.remove("M4-PB")
  expect open_at("/", register).texts(css(".finding")) == [
    "✕ M5-RB Failed a retest, and takes M5 and SUP with it.",
    "B M1 Grade B is too low for the inner ring.",
    "A M2 Its sensors are 11 V apart.",
    "? M4 Has an empty slot.",
    "✕ SUP Needs a retest, since its parts have changed.",
  ]
}

test "a spare module is offered in place of a failed one" {
  var register = scene()
  retest(edit register, "M5", :failed)
  tab = open_at("/", register)
  expect tab.texts(css(".placement")) == ["C MC → SUP, outer position 5, replacing M5 Mount"]
  tab.click("Mount MC")
  tab.click("Bolt it on")
  expect tab.texts(css(".cell .letter")) == ["A", "A", "A", "A", "C", "A", "B"]
  expect tab.texts(css(".rim"))[0] == "SUP · Pending" and tab.count(css(".placement")) == 0
}

test "a failed support doesn't hide a module from a sound one" {
  var register = one_module()
  retest(edit register, "SUP-1", :failed)
  stock(edit register, "SUP-2", :support, :a)
  tab = open_at("/", register)
  expect tab.texts(css(".placement")) == ["A M-001 → SUP-2, inner position 1 Mount"]
  expect tab.texts(css(".ring small"))[0] == "0 mounted · 1 built · 0 matched · 1 short"
  expect tab.count(css(".kept")) == 0
}

test "a module that's left over is kept for a failed support, until that passes" {
  var register = one_module()
  retest(edit register, "SUP-1", :failed)
  tab = open_at("/", register)
  expect tab.texts(css(".kept")) == ["A M-001 is kept for SUP-1, which has failed."]
  expect tab.count(css(".agenda button")) == 0 and not tab.is_visible("Go to the bench")

  tab.visit("/parts/SUP-1")
  tab.click("Record a test")
  tab.type("Temperature rise (K)", "4")
  tab.click("Save the test")
  tab.click("Detector")
  expect tab.texts(css(".placement")) == ["A M-001 → SUP-1, inner position 1 Mount"]
  expect tab.count(css(".kept")) == 0
}
