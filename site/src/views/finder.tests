import test_tabs { BrowserTab, css }
import ../rules/register { Register }
import ./scene { open_at }

with test_tabs

fn finding(typed: Str, serials: [Text]) -> BrowserTab {
  var register = Register()
  for serial in serials { register.add(serial, :sensor) }
  tab = open_at("/bench", register)
  tab.type("Find a serial", typed)
  tab
}

test "Enter on a serial that isn't registered opens nothing, and says so" {
  tab = finding("S-01", ["S-010"])
  tab.press("enter")
  expect tab.texts(css("h1")) == ["Bench"]
  expect tab.is_visible("S-01 isn't in the register.")
}

test "an exact match, the arrow keys and a click each open a part" {
  way = each("exact", "arrow", "click")
  tab = finding(if way == "exact" { " s-010" } else { "S-01" }, ["S-010"])
  if way == "arrow" { tab.press("down") }
  if way == "click" { tab.click(css("[role=option]")) } else { tab.press("enter") }
  expect tab.texts(css("h1")) == ["Sensor S-010"] and tab.value("Find a serial") == ""
}
