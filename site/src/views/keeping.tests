import test_tabs { BrowserTab, css, open_tab }
import ./scene { open_at, scene }

with test_tabs

fn backup_of_scene() -> Text {
  tab = open_at("/log", scene())
  tab.click("Workshop")
  tab.click("Download a backup")
  tab.downloads()[0].text()
}

fn restoring(text: Str) -> BrowserTab {
  tab = open_tab("/", browser: "another")
  tab.click("Workshop")
  tab.add_file("backup.json", "application/json", text.bytes)
  tab.type(css("input[type=file]"), "backup.json")
  tab
}

test "a backup carries the register to another browser" {
  tab = restoring(backup_of_scene())
  expect tab.is_visible("Replace this register with a backup of 69 parts?")
  tab.click("Replace it")
  tab.reload()
  expect tab.texts(css(".rim")) == ["SUP · A", "TOP · Pending"]
}

test "a backup that has a sensor in two slots is refused" {
  tab = restoring(backup_of_scene().replace(`["M2-S1",`, `["M1-S1",`))
  expect tab.is_visible("That file isn't a sound backup of a register, so nothing was changed.")
}

test "the example gives way to an empty register only on a yes" {
  tab = open_tab("/")
  tab.click("Start your own register")
  tab.click("Cancel")
  expect tab.count(css(".rim")) == 8
  tab.click("Start your own register")
  tab.click("Replace it")
  expect tab.is_visible("There are no supports yet.") and tab.count(css(".banner")) == 0
}

test "the register is as it was after any swap that isn't agreed to, and after a change of name" {
  tab = restoring(backup_of_scene())
  tab.click("Cancel")
  tab.reload()
  expect tab.count(css(".rim")) == 8

  own = open_at("/", scene())
  own.click("Workshop")
  own.type("Your name, for the log", "Lise")
  own.click(each("Load the example", "Start an empty register"))
  own.click("Cancel")
  own.reload()
  expect own.texts(css(".rim")) == ["SUP · A", "TOP · Pending"]
}

test "settings that were saved before are still read" {
  tab = open_tab("/nowhere")
  tab.store(:local, "settings", `{"technician": "Lise", "tolerance": 7}`)
  tab.visit("/bench")
  expect tab.value("Voltage limit") == "7" and tab.is_visible("Lise")
}

test "the log has the technician's name" {
  tab = open_at("/parts/C1", scene())
  tab.click("Workshop")
  tab.type("Your name, for the log", "Lise")
  tab.press("escape")
  tab.click("Scrap")
  tab.click("Scrap it")
  expect tab.has_text(css(".history"), "· Lise")
}

fn open_unreadable(path: Str, text: Str = "damaged") -> BrowserTab {
  tab = open_tab("/nowhere")
  tab.store(:unsent, "register", text)
  tab.visit(path)
  tab
}

test "a saved register that can't be read can still be rescued" {
  tab = open_tab("/log")
  tab.store(:unsent, "register", "damaged")
  tab.reload()
  tab.click("Download what was saved")
  expect tab.downloads()[0].text() == "damaged"
}

test "a job on the example isn't saved over a register that can't be read" {
  tab = open_unreadable("/parts")
  tab.click("Register a part")
  tab.press_in("Its serial", "enter")
  expect tab.stored(:unsent, "register") == "damaged"
  expect tab.texts(css("dialog .alert")) == [
    "The saved register can't be read, so nothing can be recorded. Download it, and then restore a backup or start again from the Workshop menu.",
  ]
}

test "a backup of a register that can't be read is what was saved, and not the example" {
  tab = open_unreadable("/log")
  tab.click("Workshop")
  tab.click("Download a backup")
  expect tab.downloads()[0].text() == "damaged"
}

test "whatever is tried, text that can't be read stays saved and on offer until a swap is agreed to" {
  set_time_limit(120s)
  sound = backup_of_scene()
  text = each(
    Text(sound.first_bytes(sound.size / 2)),
    sound.replace(`["M2-S1",`, `["M1-S1",`),
    sound.replace(`"readout"`, `"a kind from a later version"`),
  )
  tab = open_unreadable("/parts/M-006", text)
  for (path, opener, accept) in [
    ("/parts/M-006", "Remove S-083", "Remove it"),
    ("/parts/M-006", "Dismantle", "Dismantle it"),
    ("/parts/S-209", "Scrap", "Scrap it"),
    ("/parts/S-209", "Delete", "Delete it"),
    ("/parts/S-209", "Workshop", "Download a backup"),
  ] {
    tab.visit(path)
    tab.click(opener)
    tab.click(accept)
    tab.press("escape")
    tab.click("Download what was saved")
    expect tab.stored(:unsent, "register") == text
  }

  // The browser's first download was the scene's backup.
  expect tab.downloads()[1..].map(it => it.text()) == List.filled(6, text)
}

// The Parts screen moves this test to Chromium, whose 5 MB has no room for a second copy.
test "a large register that can't be read can still be replaced" {
  set_time_limit(120s)
  tab = open_unreadable("/parts", "x".repeat(3_000_000))
  tab.click("Workshop")
  tab.click("Start an empty register")
  tab.click("Replace it")
  tab.reload()
  expect tab.texts(css(".banner")).is_empty()
}

test "jobs that can't be saved can be downloaded" {
  tab = open_at("/parts/C1", scene())
  tab.set_storage_full(true)
  tab.click("Scrap")
  tab.click("Scrap it")
  tab.click("Parts")
  tab.click("Register a part")
  tab.click("Register S-001")
  tab.click("Download them")
  expect ["Scrapped C1.", "Registered sensor S-001."].all(
    it => tab.downloads()[0].text().contains(it)
  )
}
