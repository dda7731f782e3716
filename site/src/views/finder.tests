import test_tabs { BrowserTab, css }
import ../rules/register { Register }
import ./scene { open_at }
import ./steps { scan }

with test_tabs

fn finding(typed: Str, serials: [Text]) -> BrowserTab {
  var register = Register()
  for serial in serials { register.add(serial, :sensor) }
  tab = open_at("/bench", register)
  tab.type("Find a serial", typed)
  tab
}

test "Enter on a serial that isn't registered opens nothing, and says so" {
  tab = finding("S-01", ["S-010"])
  tab.press("enter")
  expect tab.texts(css("h1")) == ["Bench"]
  expect tab.is_visible("S-01 isn't in the register.")

  for key in ["down", "enter"] { tab.press(key) }
  expect tab.texts(css("h1")) == ["Sensor S-010"]
}

test "an exact match, the arrow keys and a click each open a part" {
  way = each("exact", "arrow", "click")
  tab = finding(if way == "exact" { " s-010" } else { "S-01" }, ["S-010"])
  if way == "arrow" { tab.press("down") }
  if way == "click" { tab.click(css("[role=option]")) } else { tab.press("enter") }
  expect tab.texts(css("h1")) == ["Sensor S-010"] and tab.value("Find a serial") == ""
}

// A scanner's list opens under wherever the mouse was left, so pointing at a row isn't choosing it.
test "unless a row was moved to, Enter opens the part with that very serial or none" {
  set_time_limit(120s)
  serials: List<Text> = ["S-010", "S-0100", "XS-01"]
  (typed, expected): (Text, Text?) =
    each(("s-010 ", some("S-010")), ("S-01", none), ("010", none), ("X", none))
  tab = finding(typed, serials)
  match each("nothing", "point", "point and go", "close", "move and retype") {
    "point" => tab.hover(css("[role=option]:last-child"))
    "point and go" => {
      tab.hover(css("[role=option]:last-child"))
      tab.hover(css("h1"))
    }
    "close" => for key in ["up", "escape"] { tab.press(key) }
    "move and retype" => {
      tab.press("up")
      tab.type("Find a serial", typed)
    }
    else => {}
  }

  tab.press("enter")
  expect tab.address() == if expected is some(serial) { "/parts/{serial}" } else { "/bench" }
  expect tab.is_visible("{typed} isn't in the register.") == (expected is none)
}

test "Enter says nothing of a blank field, and names a serial that's like no other" {
  tab = finding("  ", ["S-010"])
  tab.press("enter")
  expect not tab.screen().contains("isn't in the register.")
  tab.type("Find a serial", "q7")
  tab.press("enter")
  expect tab.is_visible("Q7 isn't in the register.") and tab.address() == "/bench"
}

test "a scan after a miss looks for its own serial" {
  set_time_limit(120s)
  tab = finding("", ["A1"])
  scan(tab, "A9")
  expect tab.is_visible("A9 isn't in the register.") and tab.value("Find a serial") == "A9"
  scan(tab, "A1")
  expect tab.texts(css("h1")) == ["Sensor A1"]
}

test "whatever was clicked since a miss, a scan is the whole of the serial that's looked for" {
  set_time_limit(120s)
  tab = finding("", ["S-010"])
  clicks: List<Text> = each([], ["Find a serial"], ["Log", "Find a serial"])
  for label in ["S-01", "0", "S-01", "S-010"] {
    scan(tab, label)
    if label == "S-010" { break }
    expect tab.value("Find a serial") == label
    for target in clicks { tab.click(target) }
  }

  expect tab.texts(css("h1")) == ["Sensor S-010"]
}

test "a serial that was missed can still be corrected by hand" {
  set_time_limit(120s)
  tab = finding("", ["S-010"])
  scan(tab, "S-01")
  for key in ["right", "0", "enter"] { tab.press(key) }
  expect tab.texts(css("h1")) == ["Sensor S-010"]
}
