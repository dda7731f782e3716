import json
import test_tabs { BrowserTab, css, open_tab, wait }
import ../rules/fixtures { january, stamp, stock, with_sensor }
import ../rules/salvage
import ../rules/register { Register }
import ./scene { old_backup, one_module, open_at, open_saved, saved_text, scene, undated_backup }
import ./steps { backup_of, choose_backup, record_rows, record_test, restoring }

with test_tabs

const erasing = "All of its parts, tests and history will be erased from this browser. Download a backup first if you need them."

const not_restored = "Another tab has changed the register, so nothing was restored. Try again."

const not_saved = "The backup is showing, but it wasn't saved in this browser."

fn backup_of_scene() -> Text { backup_of(open_at("/log", scene())) }

fn question(tab: BrowserTab) -> Text { tab.texts(css("dialog p")).join(" ") }

test "a backup carries the register to another browser" {
  set_time_limit(120s)
  tab = restoring(backup_of_scene())
  expect tab.is_visible("Replace this register with a backup of 69 parts?")
  tab.click("Replace it")
  tab.reload()
  expect tab.texts(css(".rim")) == ["SUP · A", "TOP · Pending"]
}

test "a restore names the glued parts that it would free, and counts the entries that it lacks" {
  set_time_limit(120s)
  var register = Register()
  for number in 1..=4 { stock(edit register, "A{number}", :sensor, :a, 300) }
  stock(edit register, "R1", :readout, :a)
  stock(edit register, "P1", :power, :a)
  tab = open_at("/bench", register)
  early = backup_of(tab)
  wait(1234ms)
  tab.click("Build set 1")
  tab.click("Glue it together")
  tab.click(css(".untested a"))
  tab.click("Record a test")
  tab.type("Noise (e⁻)", "600")
  tab.click("Save the test")

  choose_backup(tab, early)
  expect question(tab)
    == "{erasing} The backup lacks 2 log entries that this register has. 5 parts that are glued in, lost or scrapped here would be back in stock: A1, A2, A3, A4 and R1."
  tab.click("Cancel")
  tab.reload()
  expect tab.texts(css(".verdict")) == ["Grade A on its latest test."]
  expect tab.texts(css(".slots a")) == ["A A1", "A A2", "A A3", "A A4", "A R1", "A P1"]

  choose_backup(tab, backup_of(tab))
  expect question(tab) == erasing
  tab.click("Replace it")

  choose_backup(tab, early)
  tab.click("Replace it")
  tab.visit("/parts/A1")
  expect tab.is_visible("In stock")
}

// The backup has each of the scene's parts loose, apart from MC and what's in it.
test "a restore names each part that could never otherwise return to stock, and no other" {
  var here = scene(), backup = Register()
  for serial, part in here.parts { stock(edit backup, serial, part.kind, :a) }
  for slot, serial in here.parts_in("MC") { backup.fit(serial, "MC", slot, stamp.at) }
  _ = salvage.dismantle(edit here, "M1", stamp.at)
  _ = salvage.dismantle(edit here, "TOP", stamp.at)
  for serial in ["TOP", "PB", "A1"] { here.scrap(serial) }
  here.delete("RAW")
  backup.delete("M2-S1")

  tab = open_at("/log", here)
  choose_backup(tab, saved_text(backup))
  words = question(tab).replace(",", "").replace(".", "").words().list()
  for serial, _ in backup.parts {
    was = here.parts.get(serial)
    var trial = copy here
    if was?.parent() is not none { trial.remove(serial, stamp.at) }
    is_spent = trial.parts.get(serial)?.is_gone() == true
    expect words.count(it => it == serial) == Int(is_spent and backup.parts[serial].place == :stock)
  }

  expect question(tab).starts_with("{erasing} 38 parts ")
}

// A tab that the browser has frozen doesn't hear of another's work.
test "a yes doesn't free a part that another tab has used up since the question was asked" {
  var register = one_module()
  stock(edit register, "A5", :sensor, :a)
  tab = open_at("/log", register)
  backup = backup_of(tab)
  choose_backup(tab, backup)
  register.remove("A1", stamp.at)
  register.fit("A5", "M-001", 0, stamp.at)
  tab.store(:unsent, "register", saved_text(register), is_heard: each(true, false))
  tab.click("Replace it")
  expect tab.stored(:unsent, "register") == saved_text(register)
  expect tab.is_visible(not_restored)

  tab.type(css("input[type=file]"), "backup.json")
  expect question(tab)
    == "{erasing} 1 part that's glued in, lost or scrapped here would be back in stock: A5."
  tab.click("Replace it")
  expect tab.stored(:unsent, "register") == backup
}

test "a tab whose save has failed can't restore over work that it hasn't seen" {
  tab = open_at("/parts/C1", scene())
  tab.set_storage_full(true)
  tab.click("Scrap")
  tab.click("Scrap it")
  tab.set_storage_full(false)
  has_unseen_work = each(false, true)
  if has_unseen_work { tab.store(:unsent, "register", saved_text(one_module())) }

  // A backup that's exactly the text which this tab last saved would leave it nothing to save.
  var backup = scene()
  backup.add("NEW", :sensor)
  choose_backup(tab, saved_text(backup))
  tab.click("Replace it")
  expect tab.is_visible("Download them") == has_unseen_work
  tab.reload()
  expect tab.count(css(".rim")) == if has_unseen_work { 1 } else { 2 }
}

test "a restore says nothing of the example's parts or its log" {
  set_time_limit(120s)
  var backup = Register()
  stock(edit backup, "S-083", :sensor, :a)
  expect workshop.the_example().book.register.part("S-083").parent() == "M-006"
  tab = if each(true, false) { open_tab("/log") } else { open_saved("/log", "damaged") }
  choose_backup(tab, saved_text(backup))
  expect question(tab) == erasing
  tab.click("Replace it")
  expect tab.is_visible("There are no supports yet.")
}

test "a backup that has a sensor in two slots is refused" {
  set_time_limit(120s)
  tab = restoring(backup_of_scene().replace(`["M2-S1",`, `["M1-S1",`))
  expect tab.is_visible("That file isn't a sound backup of a register, so nothing was changed.")
}

test "the example gives way to an empty register only on a yes" {
  set_time_limit(120s)
  tab = open_tab("/")
  tab.click("Start your own register")
  tab.click("Cancel")
  expect tab.count(css(".rim")) == 8
  tab.click("Start your own register")
  tab.click("Replace it")
  expect tab.is_visible("There are no supports yet.") and tab.count(css(".banner")) == 0
}

test "the register is as it was after any swap that isn't agreed to, and after a change of name" {
  set_time_limit(120s)
  tab = restoring(backup_of_scene())
  tab.click("Cancel")
  tab.reload()
  expect tab.count(css(".rim")) == 8

  own = open_at("/", scene())
  own.click("Workshop")
  own.type("Your name, for the log", "Lise")
  own.click(each("Load the example", "Start an empty register"))
  own.click("Cancel")
  own.reload()
  expect own.texts(css(".rim")) == ["SUP · A", "TOP · Pending"]
}

test "settings that were saved before are still read" {
  tab = open_tab("/nowhere")
  tab.store(:local, "settings", `{"technician": "Lise", "tolerance": 7}`)
  tab.visit("/bench")
  expect tab.value("Voltage limit") == "7" and tab.is_visible("Lise")
}

test "a register that was saved before there were criteria grades as it did, and can be added to" {
  tab = open_saved("/parts/A4", old_backup)
  expect tab.texts(css(".result")) == ["A 0.50 µA at 300 V Edge chip"]
  expect tab.texts(css(".facts .part")) == ["A M-001"]
  tab.click("Record a test")
  tab.type("Leakage current (µA)", "1.01")
  tab.click("Save the test")
  tab.reload()
  expect tab.texts(css(".result")) == ["B 1.01 µA at 300 V", "A 0.50 µA at 300 V Edge chip"]
}

test "a backup from before tests had times is read with its assemblies' last changes" {
  saved = workshop.read_backup(undated_backup) else panic("it's a backup")
  changed = saved.book.register.select(part => part.changed_at is not none)
  expect changed.map(part => (part.serial, part.changed_at))
    == [("M-001", some(january(5))), ("SUP-1", some(january(5)))]
  expect workshop.read_backup(json.encode(saved))?.book.register.parts == saved.book.register.parts
}

test "an old backup has the standard criteria, and a new one carries its own to another browser" {
  set_time_limit(120s)
  tab = open_at("/log", Register())
  choose_backup(tab, old_backup)
  expect question(tab) == erasing
  tab.click("Replace it")
  expect not tab.is_visible(not_restored) and not tab.is_visible(not_saved)
  tab.visit("/parts/M-001")
  expect tab.texts(css(".verdict")) == ["Grade A on its latest test."]
  record_test(tab, "A1", "Leakage current (µA)", "0.9")
  tab.visit("/criteria")
  tab.click("Edit the criteria for sensors")
  tab.type("Limit for A 1", "0.8")
  tab.click("Preview the change")
  tab.click("Save the criteria")
  backup = backup_of(tab)

  other = open_tab("/nowhere", browser: "another")
  if each(true, false) { other.store(:unsent, "register", saved_text(Register())) }
  choose_backup(other, backup)
  expect question(other)
    == "{erasing} The backup's criteria differ from this register's, and will replace them."
  other.click("Replace it")
  other.visit("/parts/A1")
  expect other.texts(css(".scale span"))[0] == "A ≤ 0.80"
  expect other.texts(css(".facts .part")) == ["B M-001"]
}

test "the log has the technician's name" {
  tab = open_at("/parts/C1", scene())
  tab.click("Workshop")
  tab.type("Your name, for the log", "Lise")
  tab.press("escape")
  tab.click("Scrap")
  tab.click("Scrap it")
  expect tab.has_text(css(".history"), "· Lise")
}

test "a saved register that can't be read can still be rescued" {
  tab = open_tab("/log")
  tab.store(:unsent, "register", "damaged")
  tab.reload()
  tab.click("Download what was saved")
  expect tab.downloads()[0].text() == "damaged"
}

test "a job on the example isn't saved over a register that can't be read" {
  tab = open_saved("/parts", "damaged")
  tab.click("Register a part")
  tab.press_in("Its serial", "enter")
  expect tab.stored(:unsent, "register") == "damaged"
  expect tab.texts(css("dialog .alert")) == [
    "The saved register can't be read, so nothing can be recorded. Download it, and then restore a backup or start again from the Workshop menu.",
  ]
}

test "a backup of a register that can't be read is what was saved, and not the example" {
  tab = open_saved("/log", "damaged")
  tab.click("Workshop")
  tab.click("Download a backup")
  expect tab.downloads()[0].text() == "damaged"
}

test "whatever is tried, text that can't be read stays saved and on offer until a swap is agreed to" {
  set_time_limit(120s)
  sound = backup_of_scene()
  text = each(
    Text(sound.first_bytes(sound.size / 2)),
    sound.replace(`["M2-S1",`, `["M1-S1",`),
    sound.replace(`"readout"`, `"a kind from a later version"`),
  )
  tab = open_saved("/parts/M-006", text)
  for (path, opener, accept) in [
    ("/parts/M-006", "Remove S-083", "Remove it"),
    ("/parts/M-006", "Dismantle", "Dismantle it"),
    ("/parts/S-209", "Scrap", "Scrap it"),
    ("/parts/S-209", "Delete", "Delete it"),
    ("/parts/S-209", "Workshop", "Download a backup"),
  ] {
    tab.visit(path)
    tab.click(opener)
    tab.click(accept)
    tab.press("escape")
    tab.click("Download what was saved")
    expect tab.stored(:unsent, "register") == text
  }

  // The browser's first download was the scene's backup.
  expect tab.downloads()[1..].map(it => it.text()) == List.filled(6, text)
}

// The Parts screen moves this test to Chromium, whose 5 MB has no room for a second copy.
test "a large register that can't be read can still be replaced" {
  set_time_limit(120s)
  tab = open_saved("/parts", "x".repeat(3_000_000))
  tab.click("Workshop")
  tab.click("Start an empty register")
  tab.click("Replace it")
  tab.reload()
  expect tab.texts(css(".banner")).is_empty()
}

test "jobs that can't be saved can be downloaded" {
  tab = open_at("/parts/C1", scene())
  tab.set_storage_full(true)
  tab.click("Scrap")
  tab.click("Scrap it")
  tab.click("Parts")
  tab.click("Register a part")
  tab.click("Register S-001")
  tab.click("Download them")
  expect ["Scrapped C1.", "Registered sensor S-001."].all(
    it => tab.downloads()[0].text().contains(it)
  )
}

test "a backup of a tab's own last save isn't silently passed over for another tab's work" {
  set_time_limit(120s)
  first = open_at("/parts", Register())
  record_rows(first, "Sensor", "S1,0.5,300")
  backup = backup_of(first)
  first.visit("/parts/S1")
  first.set_storage_full(true)
  first.click("Scrap")
  first.click("Scrap it")
  first.set_storage_full(false)
  record_rows(open_tab("/parts"), "Sensor", "S2,0.5,300")

  choose_backup(first, backup)
  first.click("Replace it")
  expect first.is_visible(not_restored)
  for serial in ["S1", "S2"] {
    expect open_tab("/parts/{serial}").texts(css(".facts dd"))[0] == "In stock"
  }
}

test "a backup is either showing and saved, or the page says that it isn't" {
  set_time_limit(120s)
  (own, theirs) = (with_sensor("OWN"), saved_text(with_sensor("THEIRS")))
  (has_failed, other_tab, is_full) = each(
    (true, "saves", false),
    (true, "saves unheard", false),
    (true, "saves", true),
    (true, "idles", false),
    (true, "idles", true),
    (false, "saves", false),
    (false, "saves unheard", false),
    (false, "idles", true),
  )
  backup = each(saved_text(own), theirs, saved_text(with_sensor("THIRD")))
  tab = open_at("/parts/OWN", own)
  if has_failed {
    tab.set_storage_full(true)
    tab.click("Scrap")
    tab.click("Scrap it")
    tab.set_storage_full(false)
  }

  if other_tab != "idles" {
    tab.store(:unsent, "register", theirs, is_heard: other_tab == "saves")
  }

  tab.set_storage_full(is_full)
  choose_backup(tab, backup)
  tab.click("Replace it")

  is_told = tab.is_visible(not_restored) or tab.is_visible(not_saved)
  has_unseen_work = has_failed and other_tab != "idles"
  if has_unseen_work { expect tab.stored(:unsent, "register") == theirs }
  if not has_unseen_work and not is_full { expect not is_told }
  if not is_told { expect tab.stored(:unsent, "register") == backup }
  if not tab.is_visible(not_restored) { expect backup_of(tab) == backup }
}

test "an empty register is started even if that's what a tab whose save failed had last saved" {
  set_time_limit(120s)
  tab = open_at("/parts", Register())
  tab.set_storage_full(true)
  record_rows(tab, "Sensor", "S1,0.5,300")
  tab.set_storage_full(false)
  tab.store(:unsent, "register", saved_text(with_sensor("THEIRS")))
  tab.click("Workshop")
  tab.click("Start an empty register")
  tab.click("Replace it")
  expect tab.stored(:unsent, "register") == saved_text(Register())
  expect backup_of(tab) == saved_text(Register())
}
