import test_tabs { BrowserTab, css }
import ../rules/criteria { Measurement }
import ../rules/fixtures { flatness, give, measure, stamp }
import ../rules/register { Register }
import ./scene { measured_module, open_at, saved_text }
import ./steps { record_test }

with test_tabs

fn edit_kind(tab: BrowserTab, kinds: Str) {
  tab.click(css("nav a", text: "Criteria"))
  tab.click("Edit the criteria for {kinds}")
}

fn set_limits(tab: BrowserTab, number: Int, limits: [Str]) {
  for at, grade in ["A", "B", "C"] { tab.type("Limit for {grade} {number}", limits[at]) }
}

fn add_breakdown(tab: BrowserTab) {
  tab.click("Add a measurement")
  tab.type("Name 2", "Breakdown")
  tab.type("Unit 2", "V")
  tab.type("Better 2", "higher")
  set_limits(tab, 2, ["500", "450", "400"])
}

fn preview(tab: BrowserTab) -> List<Text> {
  tab.click("Preview the change")
  tab.texts(css("dialog p, dialog li"))
}

fn save(tab: BrowserTab) { tab.click("Save the criteria") }

test "sensors are graded by a new unit and a second measurement, which their readings then fix" {
  set_time_limit(120s)
  tab = open_at("/criteria", Register())
  edit_kind(tab, "sensors")
  tab.type("Unit 1", "nA")
  set_limits(tab, 1, ["100", "250", "500"])
  add_breakdown(tab)
  expect preview(tab) == ["No part's grade would change."]
  save(tab)
  expect tab.texts(css(".measurement"))[..2] == [
    "Leakage current (nA) required, lower is better A ≤ 100 B ≤ 250 C ≤ 500 Failed",
    "Breakdown (V) required, higher is better A ≥ 500 B ≥ 450 C ≥ 400 Failed",
  ]

  tab.click("Parts")
  tab.click("Paste rows")
  tab.type("Rows", "S7,80,300")
  expect tab.texts(css(".problems li"))
    == ["Line 1: A sensor's test needs its operating voltage, in cell 4."]
  expect tab.is_disabled("Record them")
  tab.type(
    "Rows",
    "S1,100,500,300\nS2,80,499.99,300\nS3,300,600,300\nS4,80,399,300\nS5,80,,300\nS6,,399,300",
  )
  tab.click("Record them")
  expect tab.texts(css("td .grade")) == ["A", "B", "C", "✕", "?", "✕"]
  tab.visit("/parts/S5")
  expect tab.texts(css(".verdict")) == ["Pending, since Breakdown is missing."]
  tab.visit("/parts/S4")
  expect tab.texts(css(".failure p")) == ["Breakdown was 399 V, and the limit is 400 V."]

  edit_kind(tab, "sensors")
  expect tab.is_disabled("Unit 2") and tab.is_disabled("Better 2")
  expect not tab.is_visible("Remove 2")
    and tab.texts(css(".fixed"))[1]
      == "It has readings, so it can't be removed, and its unit and direction are fixed."
  tab.type("Name 2", "Vbd")
  expect preview(tab) == ["No part's grade would change."]
  save(tab)
  tab.visit("/parts/S4")
  expect tab.texts(css(".failure p")) == ["Vbd was 399 V, and the limit is 400 V."]
  expect tab.has_text(css(".history"), "Breakdown 399 V")
}

fn refusal(tab: BrowserTab) -> Text {
  expect preview(tab).is_empty()
  tab.texts(css("form [role=alert]")).join(" ")
}

test "criteria that can't be used are refused with the reason, and nothing is saved" {
  set_time_limit(120s)
  tab = open_at("/criteria", Register())
  edit_kind(tab, "sensors")
  expect refusal(tab) == "Nothing has been changed."
  tab.click("Required 1")
  expect refusal(tab) == "At least one measurement has to be required."
  tab.click("Required 1")
  set_limits(tab, 1, ["1", "1", "5"])
  expect refusal(tab)
    == "The limits of Leakage current have to rise from A to B to C, since lower is better."
  set_limits(tab, 1, ["1", "2.5", "5"])

  add_breakdown(tab)
  tab.type("Name 2", "leakage current")
  expect refusal(tab) == "Two measurements are named “leakage current”."
  tab.type("Name 2", " ")
  expect refusal(tab) == "Each measurement needs a name."
  tab.type("Name 2", "Breakdown")
  set_limits(tab, 2, ["400", "450", "500"])
  expect refusal(tab)
    == "The limits of Breakdown have to fall from A to B to C, since higher is better."

  for _ in 0..2 { tab.click("Add a measurement") }
  expect tab.is_disabled("Add a measurement")
    and tab.is_visible("A kind has at most 4 measurements.")
  tab.click("Remove 1")
  expect tab.value("Name 1") == "Breakdown" and tab.is_enabled("Add a measurement")
  expect tab.stored(:unsent, "register") == saved_text(Register())
}

fn preview_leakage(tab: BrowserTab, limits: [Str]) -> List<Text> {
  edit_kind(tab, "sensors")
  set_limits(tab, 1, limits)
  preview(tab)
}

fn on_detector(tab: BrowserTab, selector: Str) -> List<Text> {
  tab.click("Detector")
  tab.texts(css(selector))
}

test "new limits regrade a mounted module, and putting the old ones back undoes that" {
  set_time_limit(120s)
  var register = measured_module()
  register.fit("M-001", "SUP-1", 0, stamp.at)
  measure(edit register, "A1", [0.9])
  tab = open_at("/criteria", register)
  expect preview_leakage(tab, ["0.8", "2.5", "5"])
    == ["2 parts would change grade.", "A1: A to B", "M-001: A to B"]
  tab.click("Cancel")
  expect tab.stored(:unsent, "register") == saved_text(register)

  tab.click("Workshop")
  tab.type("Your name, for the log", "Lise")
  tab.press("escape")
  _ = preview(tab)
  save(tab)
  expect on_detector(tab, ".finding") == ["B M-001 Grade B is too low for the inner ring."]
  tab.click(css(".finding"))
  expect tab.texts(css(".result"))[0] == "A 600 e⁻"
  entry = "Changed the criteria for sensors. Leakage current (µA; required, lower is better; limits 1, 2.50 and 5) is now Leakage current (µA; required, lower is better; limits 0.80, 2.50 and 5)."
  tab.visit("/parts/A2")
  expect tab.texts(css(".history p")).is_empty()
  tab.visit("/parts/A1")
  expect tab.texts(css(".history p")) == [entry] and tab.has_text(css(".history"), "· Lise")
  tab.click("Log")
  expect tab.texts(css(".row-link")) == ["Criteria"] and tab.is_visible(entry)
  expect tab.attribute(css(".row-link"), "href") == "/criteria"

  expect preview_leakage(tab, ["0.5", "0.6", "0.7"]) == [
    "3 parts would change grade.",
    "A1: B to failed",
    "M-001: B to failed",
    "SUP-1: pending to failed",
  ]
  save(tab)
  expect on_detector(tab, ".finding")
    == ["✕ A1 Fails on Leakage current, and takes M-001 and SUP-1 with it."]

  _ = preview_leakage(tab, ["1", "2.5", "5"])
  save(tab)
  tab.visit("/parts/A1")
  expect tab.texts(css(".emblem, .facts .part")) == ["A", "A M-001", "? SUP-1"]
}

test "the plan follows a measurement that's added, made optional and then taken" {
  set_time_limit(120s)
  tab = open_at("/criteria", measured_module())
  edit_kind(tab, "sensors")
  add_breakdown(tab)
  expect preview(tab)[1..] == ["A1", "A2", "A3", "A4", "M-001"].map(it => "{it}: A to pending")
  save(tab)
  expect on_detector(tab, ".placement").is_empty()

  edit_kind(tab, "sensors")
  tab.click("Required 2")
  _ = preview(tab)
  save(tab)
  expect on_detector(tab, ".placement") == ["A M-001 → SUP-1, inner position 1 Mount"]

  record_test(tab, "A1", "Breakdown (V)", "460")
  expect tab.texts(css(".emblem, .facts .part")) == ["B", "B M-001"]
  expect on_detector(tab, ".placement") == ["B M-001 → SUP-1, middle position 2 Mount"]
}

test "a support's void failure outlasts another measurement's pass, but not looser limits" {
  set_time_limit(120s)
  var register = measured_module()
  give(edit register, :support, flatness)
  measure(edit register, "SUP-1", [24, 40])
  register.fit("M-001", "SUP-1", 0, stamp.at)
  register.remove("M-001", stamp.at)
  tab = open_at("/", register)
  record_test(tab, "SUP-1", "Flatness (µm)", "40")
  expect on_detector(tab, ".finding .danger, .kept") == [
    "SUP-1 Fails on Temperature rise, as measured before its modules changed.",
    "A M-001 is kept for SUP-1, which has failed.",
  ]

  edit_kind(tab, "supports")
  set_limits(tab, 1, ["5", "8", "24"])
  expect preview(tab) == ["No part's grade would change.", "SUP-1 would no longer count as failed."]
  save(tab)
  expect on_detector(tab, ".rim, .finding, .placement")
    == ["SUP-1 · Pending", "A M-001 → SUP-1, inner position 1 Mount"]
  tab.visit("/parts/SUP-1")
  expect tab.texts(css(".result"))
    == ["A Flatness 40 µm", "Void Temperature rise 24 K, Flatness 40 µm"]
  expect tab.texts(css(".history p"))[0].starts_with("Changed the criteria for supports.")

  edit_kind(tab, "supports")
  set_limits(tab, 1, ["5", "8", "23.99"])
  expect preview(tab) == ["No part's grade would change.", "SUP-1 would start to count as failed."]
}

// A tab that the browser has frozen doesn't hear of another's work.
test "limits aren't saved until the preview has what another tab has retested" {
  set_time_limit(120s)
  var register = measured_module()
  tab = open_at("/criteria", register)
  expect preview_leakage(tab, ["0.8", "2.5", "5"]) == ["No part's grade would change."]
  measure(edit register, "A1", [0.9])
  is_heard = each(true, false)
  tab.store(:unsent, "register", saved_text(register), is_heard: is_heard)
  if not is_heard { save(tab) }
  expect tab.stored(:unsent, "register") == saved_text(register)
  expect tab.is_disabled("Save the criteria")
    and tab.texts(css("dialog [role=alert]"))
      == ["Another tab has changed what this would regrade, so nothing was saved. Preview it again"]

  tab.click("Preview it again")
  expect tab.texts(css("dialog li")) == ["A1: A to B", "M-001: A to B"]
  save(tab)
  tab.visit("/parts/M-001")
  expect tab.texts(css(".verdict")) == ["Grade B, because of A1."]
}

test "criteria aren't saved over another tab's" {
  set_time_limit(120s)
  var register = measured_module()
  tab = open_at("/criteria", register)
  _ = preview_leakage(tab, ["0.8", "2.5", "5"])
  give(edit register, each(:sensor, :power), Measurement { ..flatness, is_required: false })
  is_heard = each(true, false)
  tab.store(:unsent, "register", saved_text(register), is_heard: is_heard)
  if not is_heard { save(tab) }
  expect tab.stored(:unsent, "register") == saved_text(register)
  expect tab.is_disabled("Save the criteria")
    and tab.texts(css("dialog [role=alert]")) == [
      "Another tab has changed the criteria, so nothing was saved. Discard this change, and start again.",
    ]
  tab.click("Cancel")
  expect tab.is_disabled("Preview the change")
}

test "a measurement isn't removed once another tab has taken a reading of it" {
  var register = Register()
  register.add("SUP-1", :support)
  give(edit register, :support, flatness)
  tab = open_at("/criteria", register)
  edit_kind(tab, "supports")
  tab.click("Remove 2")
  _ = preview(tab)
  measure(edit register, "SUP-1", [none, 40])
  is_heard = each(true, false)
  tab.store(:unsent, "register", saved_text(register), is_heard: is_heard)
  if not is_heard { save(tab) }
  expect tab.stored(:unsent, "register") == saved_text(register)
  tab.click("Preview it again")
  expect tab.texts(css("[role=alert]")) == ["Flatness has readings, so it can't be removed."]
}
