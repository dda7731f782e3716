import test_tabs { BrowserTab, css }
import ../rules/register { Register }
import ./scene { open_at, saved_text }

with test_tabs

fn edit_kind(tab: BrowserTab, kinds: Str) {
  tab.click("Criteria")
  tab.click("Edit the criteria for {kinds}")
}

fn set_limits(tab: BrowserTab, number: Int, limits: [Str]) {
  for at, grade in ["A", "B", "C"] { tab.type("Limit for {grade} {number}", limits[at]) }
}

fn add_breakdown(tab: BrowserTab) {
  tab.click("Add a measurement")
  tab.type("Name 2", "Breakdown")
  tab.type("Unit 2", "V")
  tab.type("Better 2", "higher")
  set_limits(tab, 2, ["500", "450", "400"])
}

fn preview(tab: BrowserTab) -> List<Text> {
  tab.click("Preview the change")
  tab.texts(css("dialog p, dialog li"))
}

fn save(tab: BrowserTab) { tab.click("Save the criteria") }

test "sensors are graded by a new unit and a second measurement, which their readings then fix" {
  set_time_limit(120s)
  tab = open_at("/criteria", Register())
  edit_kind(tab, "sensors")
  tab.type("Unit 1", "nA")
  set_limits(tab, 1, ["100", "250", "500"])
  add_breakdown(tab)
  expect preview(tab) == ["No part's grade would change."]
  save(tab)
  expect tab.texts(css(".gauge"))[..2] == [
    "Leakage current (nA) required, lower is better A ≤ 100 B ≤ 250 C ≤ 500 Failed",
    "Breakdown (V) required, higher is better A ≥ 500 B ≥ 450 C ≥ 400 Failed",
  ]

  tab.click("Parts")
  tab.click("Paste rows")
  tab.type("Rows", "S7,80,300")
  expect tab.texts(css(".problems li"))
    == ["Line 1: A sensor's test needs its operating voltage, in cell 4."]
  expect tab.is_disabled("Record them")
  tab.type(
    "Rows",
    "S1,100,500,300\nS2,80,499.99,300\nS3,300,600,300\nS4,80,399,300\nS5,80,,300\nS6,,399,300",
  )
  tab.click("Record them")
  expect tab.texts(css("td .grade")) == ["A", "B", "C", "✕", "?", "✕"]
  tab.visit("/parts/S5")
  expect tab.texts(css(".verdict")) == ["Pending, since Breakdown is missing."]
  tab.visit("/parts/S4")
  expect tab.texts(css(".failure p")) == ["Breakdown was 399 V, and the limit is 400 V."]

  edit_kind(tab, "sensors")
  expect tab.is_disabled("Unit 2") and tab.is_disabled("Better 2")
  expect not tab.is_visible("Remove 2")
    and tab.texts(css(".fixed"))[1]
      == "It has readings, so it can't be removed, and its unit and direction are fixed."
  tab.type("Name 2", "Vbd")
  expect preview(tab) == ["No part's grade would change."]
  save(tab)
  tab.visit("/parts/S4")
  expect tab.texts(css(".failure p")) == ["Vbd was 399 V, and the limit is 400 V."]
  expect tab.has_text(css(".history"), "Breakdown 399 V")
}

fn refusal(tab: BrowserTab) -> Text {
  expect preview(tab).is_empty()
  tab.texts(css("form [role=alert]")).join(" ")
}

test "criteria that can't be used are refused with the reason, and nothing is saved" {
  set_time_limit(120s)
  tab = open_at("/criteria", Register())
  edit_kind(tab, "sensors")
  expect refusal(tab) == "Nothing has been changed."
  tab.click("Required 1")
  expect refusal(tab) == "At least one measurement has to be required."
  tab.click("Required 1")
  set_limits(tab, 1, ["1", "1", "5"])
  expect refusal(tab)
    == "The limits of Leakage current have to rise from A to B to C, since lower is better."
  set_limits(tab, 1, ["1", "2.5", "5"])

  add_breakdown(tab)
  tab.type("Name 2", "leakage current")
  expect refusal(tab) == "Two measurements are named “leakage current”."
  tab.type("Name 2", " ")
  expect refusal(tab) == "Each measurement needs a name."
  tab.type("Name 2", "Breakdown")
  set_limits(tab, 2, ["400", "450", "500"])
  expect refusal(tab)
    == "The limits of Breakdown have to fall from A to B to C, since higher is better."

  for _ in 0..2 { tab.click("Add a measurement") }
  expect tab.is_disabled("Add a measurement")
    and tab.is_visible("A kind has at most 4 measurements.")
  tab.click("Remove 1")
  expect tab.value("Name 1") == "Breakdown" and tab.is_enabled("Add a measurement")
  expect tab.stored(:unsent, "register") == saved_text(Register())
}
