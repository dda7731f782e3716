import test_tabs { css, open_tab }
import ../rules/fixtures { retest, stamp }
import ./scene { open_at, scene }

with test_tabs

test "the disc and the rings show each position's grade" {
  var register = scene()
  retest(edit register, "M1-S1", :b)
  retest(edit register, "M5-RB", :failed)
  tab = open_at("/", register)
  expect tab.texts(css(".cell .letter")) == ["B", "A", "A", "A", "✕", "A", "B"]
  expect tab.attribute(css(".cell.too-low"), "aria-label") == "M1: grade B, but needs A"
  expect tab.texts(css(".rim")) == ["SUP · Failed", "TOP · Pending"]
  expect tab.texts(css(".cell.open")) == ["needs A", "needs B", "needs C", "needs C", "needs C"]
  expect tab.is_visible("5 of 12 positions have a suitable module.")
  expect tab.texts(css(".ring small")) == [
    "0 mounted · 0 built · 1 matched · 1 short",
    "3 mounted · 0 built · 0 matched · 1 short",
    "2 mounted · 1 built · 0 matched · 3 short",
  ]
}

test "a first visit shows the example" { expect open_tab("/").count(css(".rim")) == 8 }

test "the example has its troubles, its shortage and its sets" {
  set_time_limit(120s)
  tab = open_tab("/")
  expect tab.is_visible("32 of 48 positions have a suitable module.")
  expect tab.texts(css(".finding strong")) == ["S-083", "M-019", "M-037"]
  expect tab.texts(css(".ring small"))[2] == "13 mounted · 0 built · 7 matched · 4 short"
  tab.click("Bench")
  expect tab.count(css(".kit")) == 9
  expect tab.texts(css(".kit h2, .kit p"))[..2] == ["Set 1 · Inner ring", "Grade A · 328–333 V"]
}

test "a mounted module whose tests are void isn't called suitable" {
  var register = scene()
  register.remove("M1-PB", stamp.at)
  expect open_at("/", register).is_visible("6 of 12 positions have a suitable module.")
}

test "a ring's bar is divided as its counts are" {
  widths = open_at("/", scene()).bounding_boxes(css(".ring[data-grade=c] i")).map(box => box.width)
  sixths = widths.map(width => (6.0 * width / widths.sum()).round())
  expect sixths.filter(share => share > 0.0) == [3.0, 1.0, 2.0]
}
