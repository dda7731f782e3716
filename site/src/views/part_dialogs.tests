import test_tabs { css, open_tab }
import ./scene { open_at, scene }

with test_tabs

test "a dialog that was left open can't take a module off the support that it has moved to" {
  first = open_at("/parts/SUP", scene())
  second = open_tab("/parts/SUP")
  for tab in [first, second] { tab.click("Remove M1") }
  second.click("Remove it")
  second.visit("/parts/TOP")
  second.click("Fit inner position 1")
  second.click("Bolt it on")
  expect first.is_disabled("Remove it")
  expect first.texts(css("dialog [role=alert]")) == ["M1 has just been changed in another tab."]
}

test "a reading that was typed before a sensor was replaced doesn't pass the new module" {
  first = open_at("/parts/M2", scene())
  first.click("Record a test")
  first.type("Noise (e⁻)", "600")
  second = open_tab("/parts/M2")
  second.click("Replace M2-S1")
  second.click("Glue it in")
  first.press_in("Noise (e⁻)", "enter")
  expect second.texts(css(".verdict"))
    == ["Pending, since its parts have changed and its tests are void."]
  expect first.value("Noise (e⁻)") == "600"
}
