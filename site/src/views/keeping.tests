import test_tabs { BrowserTab, css, open_tab }
import ./scene { open_at, scene }

with test_tabs

fn backup_of_scene() -> Text {
  tab = open_at("/log", scene())
  tab.click("Workshop")
  tab.click("Download a backup")
  tab.downloads()[0].text()
}

fn restoring(text: Str) -> BrowserTab {
  tab = open_tab("/", browser: "another")
  tab.click("Workshop")
  tab.add_file("backup.json", "application/json", text.bytes)
  tab.type(css("input[type=file]"), "backup.json")
  tab
}

test "a backup carries the register to another browser" {
  tab = restoring(backup_of_scene())
  expect tab.is_visible("Replace this register with a backup of 69 parts?")
  tab.click("Replace it")
  tab.reload()
  expect tab.texts(css(".rim")) == ["SUP · A", "TOP · Pending"]
}

test "a backup that has a sensor in two slots is refused" {
  tab = restoring(backup_of_scene().replace(`["M2-S1",`, `["M1-S1",`))
  expect tab.is_visible("That file isn't a sound backup of a register, so nothing was changed.")
}

test "the example gives way to an empty register only on a yes" {
  tab = open_tab("/")
  tab.click("Start your own register")
  tab.click("Cancel")
  expect tab.count(css(".rim")) == 8
  tab.click("Start your own register")
  tab.click("Replace it")
  expect tab.is_visible("There are no supports yet.") and tab.count(css(".banner")) == 0
}

test "the register is as it was after any swap that isn't agreed to, and after a change of name" {
  tab = restoring(backup_of_scene())
  tab.click("Cancel")
  tab.reload()
  expect tab.count(css(".rim")) == 8

  own = open_at("/", scene())
  own.click("Workshop")
  own.type("Your name, for the log", "Lise")
  own.click(each("Load the example", "Start an empty register"))
  own.click("Cancel")
  own.reload()
  expect own.texts(css(".rim")) == ["SUP · A", "TOP · Pending"]
}

test "settings that were saved before are still read" {
  tab = open_tab("/nowhere")
  tab.store(:local, "settings", `{"technician": "Lise", "tolerance": 7}`)
  tab.visit("/bench")
  expect tab.value("Voltage limit") == "7" and tab.is_visible("Lise")
}

test "the log has the technician's name" {
  tab = open_at("/parts/C1", scene())
  tab.click("Workshop")
  tab.type("Your name, for the log", "Lise")
  tab.press("escape")
  tab.click("Scrap")
  tab.click("Scrap it")
  expect tab.has_text(css(".history"), "· Lise")
}

test "a saved register that can't be read can still be rescued" {
  tab = open_tab("/log")
  tab.store(:unsent, "register", "damaged")
  tab.reload()
  tab.click("Download what was saved")
  expect tab.downloads()[0].text() == "damaged"
}

test "a job that's saved over an unreadable register leaves a copy of it in the browser" {
  tab = open_tab("/nowhere")
  tab.store(:unsent, "register", "damaged")
  tab.visit("/parts")
  tab.click("Register a part")
  tab.click(css("dialog button.primary"))
  expect tab.stored(:unsent, "register") != "damaged"
  expect tab.stored(:unsent, "register.unread") == "damaged"
}

test "jobs that can't be saved can be downloaded" {
  tab = open_at("/parts/C1", scene())
  tab.set_storage_full(true)
  tab.click("Scrap")
  tab.click("Scrap it")
  tab.click("Parts")
  tab.click("Register a part")
  tab.click("Register S-001")
  tab.click("Download them")
  expect ["Scrapped C1.", "Registered sensor S-001."].all(
    it => tab.downloads()[0].text().contains(it)
  )
}
