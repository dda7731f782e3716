// What the page tests do in a tab.
import test_tabs { BrowserTab, css, open_tab }

// The button that does a dialog's jobs, whatever its label is.
pub const accept_button = css("dialog footer button:last-child")

// Returns the symbol for the grade of the part whose screen is showing.
pub fn shown_grade(tab: BrowserTab) -> Text { tab.texts(css(".emblem")).join("") }

// Opens the paste dialog from the Parts screen, and leaves it open with these rows in it.
pub fn paste_rows(tab: BrowserTab, kind: Str, rows: Str) {
  tab.click("Paste rows")
  tab.type("Kind of part", kind)
  tab.paste("Rows", rows)
}

pub fn record_rows(tab: BrowserTab, kind: Str, rows: Str) {
  paste_rows(tab, kind, rows)
  tab.click("Record them")
}

// Records a test of one measurement, for the part whose screen is showing.
pub fn record_reading(tab: BrowserTab, field: Str, reading: Str) {
  tab.click("Record a test")
  expect tab.is_disabled("Save the test")
  tab.type(field, reading)
  tab.click("Save the test")
}

pub fn record_test(tab: BrowserTab, serial: Str, field: Str, reading: Str) {
  tab.visit("/parts/{serial}")
  record_reading(tab, field, reading)
}

// A scanner types a label's text and Enter, wherever the focus is.
pub fn scan(tab: BrowserTab, label: Str) {
  for key in label.chars {
    tab.press(if key == ' ' { "space" } else { "{key}" })
  }

  tab.press("enter")
}

// Moves to a control by the keyboard.
pub fn tab_to(tab: BrowserTab, target: Str) {
  for _ in 0..20 {
    if not tab.is_focused(target) { tab.press("tab") }
  }

  expect tab.is_focused(target)
}

pub fn backup_of(tab: BrowserTab) -> Text {
  tab.click("Workshop")
  tab.click("Download a backup")
  tab.press("escape")
  tab.downloads().last()?.text() else panic("it was downloaded")
}

pub fn choose_backup(tab: BrowserTab, text: Str) {
  tab.click("Workshop")
  tab.add_file("backup.json", "application/json", text.bytes)
  tab.type(css("input[type=file]"), "backup.json")
}

// Returns a tab in another browser, which is asking whether to restore this backup.
pub fn restoring(backup: Str) -> BrowserTab {
  tab = open_tab("/", browser: "another")
  choose_backup(tab, backup)
  tab
}
