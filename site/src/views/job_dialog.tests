import test_tabs { BrowserTab, css, wait }
import ../rules/fixtures { stock }
import ../rules/register { Register }
import ./scene { one_module, open_at, saved_text, scene }
import ./steps { accept_button, scan, tab_to }

with test_tabs

// Opens a dialog afresh, and moves its focus on by some presses of Tab.
fn ready(tab: BrowserTab, opener: Str, moves: Int) {
  while tab.count(css("dialog")) > 0 { tab.press("escape") }
  tab.click(opener)
  expect tab.is_enabled(accept_button)
  for _ in 0..moves { tab.press("tab") }
}

test "wherever the focus is, a scan does no job, and Enter does it only on its button" {
  set_time_limit(300s)
  (path, opener) = each(
    ("/bench", "Build set 1"),
    ("/parts/M2", "Replace M2-S1"),
    ("/parts/TOP", "Fit outer position 4"),
    ("/", "Mount MC"),
    ("/parts/M2", "Remove M2-S1"),
    ("/parts/M2", "Dismantle"),
    ("/parts/TOP", "Dismantle"),
    ("/parts/PB", "Scrap"),
    ("/parts/PB", "Delete"),
  )
  tab = open_at(path, scene())
  saved = saved_text(scene())
  for moves in 0..20 {
    ready(tab, opener, moves)
    is_last = tab.is_focused(accept_button)
    if not is_last {
      tab.press("enter")
      expect tab.stored(:unsent, "register") == saved
      ready(tab, opener, moves)
    }

    for label in ["B1", "mc ", "NEW"] { scan(tab, label) }
    expect tab.stored(:unsent, "register") == saved
    if is_last { break }
  }

  ready(tab, opener, 0)
  tab_to(tab, accept_button)
  tab.press("enter")
  expect tab.stored(:unsent, "register") != saved
}

test "the space bar presses a job's button, unless the dialog is closed at once" {
  tab = open_at("/parts/PB", scene())
  ready(tab, "Scrap", 1)
  is_closed = each(false, true)
  tab.press("space")
  if is_closed { tab.press("escape") }
  wait(1s)
  expect tab.texts(css(".facts dd")) == [if is_closed { "In stock" } else { "Scrapped" }]
}

test "a scan doesn't agree to erase the register" {
  set_time_limit(120s)
  tab = open_at("/log", one_module())
  tab.click("Workshop")
  tab.click("Start an empty register")
  scan(tab, "A1")
  expect tab.stored(:unsent, "register") == saved_text(one_module())
}

test "Enter in a field still registers a part, saves a test and records pasted rows" {
  set_time_limit(120s)
  tab = open_at("/parts", Register())
  tab.click("Register a part")
  scan(tab, "s1")
  tab.click("Record a test")
  tab.type("Operating voltage (V)", "300")
  tab.type("Leakage current (µA)", "0.5")
  tab.press("enter")
  expect tab.is_visible("Sensor S1") and tab.is_visible("Grade A on its latest test.")

  tab.click("Parts")
  tab.click("Paste rows")
  tab.type("Rows", "S2")
  tab.press_in("From batch", "enter")
  expect tab.is_visible("Registered sensor S2.")
}

// The scans are near misses of each other, and of parts that can't be used.
test "whatever was clicked or scanned before, a scan chooses just the part with its serial" {
  set_time_limit(120s)
  var register = one_module()
  for serial in ["A5", "A50", "XA5"] { stock(edit register, serial, :sensor, :a, 300) }
  stock(edit register, "A6", :sensor, :failed, 300)
  stock(edit register, "P2", :power, :a)
  tab = open_at("/parts/M-001", register)
  tab.click("Replace A1")
  scans: List<(Text, Text?)> = [
    ("a50", "A50"),
    (" a5 ", "A5"),
    ("A", none),
    ("A6", none),
    ("XA5", "XA5"),
    ("P2", none),
    ("A2", none),
    ("A5", "A5"),
    ("A 5", none),
  ]
  before = each("nothing", "heading", "part", "button")
  for (label, expected) in scans {
    match before {
      "heading" => tab.click(css("dialog h2"))
      "part" => tab.click("A50")
      "button" => if tab.is_enabled(accept_button) { tab.focus(accept_button) }
      else => {}
    }

    scan(tab, label)
    for serial in ["A5", "A50", "XA5"] { expect tab.is_checked(serial) == (expected == serial) }
    expect tab.is_enabled(accept_button) == (expected is not none)
    expect tab.count(css("dialog [role=alert]")) == Int(expected is none)
  }

  wait(1s)
  expect tab.stored(:unsent, "register") == saved_text(register)
}

test "whatever was clicked or scanned before, a scan is the whole of a module's serial" {
  set_time_limit(120s)
  tab = open_at("/bench", scene())
  tab.click("Build set 1")
  before = each("nothing", "heading", "field", "select", "refusal")
  for label in ["M2", "B1", "M-047"] {
    match before {
      "heading" => tab.click(css("dialog h2"))
      "field" => tab.click("Module serial")
      "select" => tab.focus("Sensor 1")
      "refusal" => if label != "M2" { tab.click(accept_button) }
      else => {}
    }

    scan(tab, label)
    expect tab.value("Module serial") == label and tab.value("Sensor 1") == "A1"
  }

  expect tab.stored(:unsent, "register") == saved_text(scene())
}
