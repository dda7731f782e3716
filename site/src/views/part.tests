import test_tabs { css }
import ../rules/fixtures { retest, stamp }
import ./scene { open_at, scene }

with test_tabs

test "a module on the disc leads to its parts, and says which one sets its grade" {
  var register = scene()
  retest(edit register, "M2-S3", :b, 104)
  tab = open_at("/", register)
  tab.click("M2: grade B")
  expect tab.texts(css(".verdict")) == ["Grade B, because of M2-S3."]
  expect tab.texts(css(".facts dd")) == ["SUP, middle position 2", "B SUP", "100–104 V"]
  expect tab.texts(css(".piece")) == [
    "M2-S1 A · 100 V", "M2-S2 A · 100 V", "M2-S3 B · 104 V", "M2-S4 A · 100 V", "M2-RB A",
    "M2-PB A",
  ]
  expect tab.texts(css(".slots li > div:first-child"))[2]
    == "B M2-S3 Sensor 3 · glued · 2.50 µA at 104 V"

  tab.click(css(".slots a", text: "B M2-S3"))
  expect tab.texts(css(".result")) == ["B 2.50 µA at 104 V", "A 1 µA at 100 V"]
  expect tab.texts(css(".piece:not(.faded)")) == ["M2-S3 B · 104 V"]
}

test "a void test is shown as void" {
  var register = scene()
  register.remove("M2-PB", stamp.at)
  tab = open_at("/parts/SUP", register)
  expect tab.texts(css(".result")) == ["Void 5 K"] and tab.count(css(".needle")) == 0
  expect tab.is_visible("Pending, since its parts have changed and its tests are void.")
  tab.visit("/parts/M2")
  expect tab.is_visible("Pending, with 1 slot to fill.")
}

test "a serial that isn't there says so" {
  expect open_at("/parts/NOPE", scene()).is_visible("NOPE isn't in the register")
}
