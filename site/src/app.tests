import test_tabs { css, open_tab }
import ./rules/register { Register }
import ./views/scene { open_at, scene }
import ./views/steps { paste_rows, record_reading, record_rows, shown_grade }

with test_tabs

test "a new workshop gets from loose parts to a mounted module" {
  set_time_limit(120s)
  tab = open_at("/", Register())
  tab.click("Register parts")
  record_rows(tab, "Support", "WEDGE")
  record_rows(tab, "Sensor", "S1,0.4,300\nS2,2,304\nS3,2,340\nS4,1.2,306\nS5,2.5,310")
  record_rows(tab, "Readout board", "R1,0.05\nR2,0.3")
  record_rows(tab, "Power board", "P1,15")

  // S1 would complete a set, but it's grade A and the inner ring has nothing yet.
  tab.click("Bench")
  expect tab.count(css(".kit")) == 0
  expect tab.is_visible("The inner ring is 1 set short, so grade A sensors are held for it.")
  tab.click("Parts")
  record_rows(tab, "Sensor", "S6,1.4,300")

  tab.click("Bench")
  expect tab.is_visible("Set 1 · Middle ring") and tab.is_visible("Grade B · 300–310 V")
  expect tab.texts(css(".kit a")) == ["B S6", "B S2", "B S4", "B S5", "B R2", "B P1"]
  tab.click("Build set 1")
  tab.click("Glue it together")

  tab.click(css(".untested a"))
  tab.click("Record a test")
  tab.type("Noise (e⁻)", "600")
  tab.click("Save the test")

  tab.click("Detector")
  tab.click("Mount M-001")
  tab.click("Bolt it on")
  expect tab.is_visible("1 of 6 positions have a suitable module.")
  tab.click("M-001: grade B")
  expect tab.is_visible("WEDGE, middle position 2")
}

// Keep this the same as the first build in README.md.
test "the README's build goes from an empty register to what a failed module gives back" {
  set_time_limit(120s)
  tab = open_tab("/")
  tab.click("Start your own register")
  tab.click("Replace it")
  tab.click("Parts")
  record_rows(tab, "Support", "SUP-1")
  record_rows(
    tab,
    "Sensor",
    """
      Serial,Leakage current (µA),Operating voltage (V)
      S1,0.5,300
      S2,0.6,302
      S3,0.4,305
      S4,0.7,304
      S5,0.5,340
      """,
  )
  record_rows(tab, "Readout board", "R1,0.05")
  record_rows(tab, "Power board", "P1,5")

  tab.click("Bench")
  expect tab.texts(css(".kit h2, .kit p")) == ["Set 1 · Inner ring", "Grade A · 300–305 V"]
  expect tab.texts(css(".kit a")) == ["A S1", "A S2", "A S4", "A S3", "A R1", "A P1"]
  tab.click("Build set 1")
  tab.click("Glue it together")
  tab.click(css(".untested a", text: "? M-001"))
  record_reading(tab, "Noise (e⁻)", "600")
  expect shown_grade(tab) == "A"

  tab.click("Detector")
  tab.click("Mount M-001")
  tab.click("Bolt it on")
  expect tab.is_visible("1 of 6 positions have a suitable module.")

  tab.click("Parts")
  paste_rows(tab, "Sensor", "S2,9,302")
  expect tab.is_visible("This also fails M-001 and SUP-1.")
  tab.click("Record them")
  tab.click("Detector")
  expect tab.texts(css(".finding"))
    == ["✕ S2 Fails on Leakage current, and takes M-001 and SUP-1 with it."]

  tab.click(css(".finding"))
  expect tab.is_visible("Find a replacement for S2")
  tab.click("Dismantle M-001")
  expect tab.texts(css(".bin h3")) == ["Back to stock (1)", "Lost with the glue (5)"]
  expect tab.texts(css(".reusable strong")) == ["P1"]
  expect tab.texts(css(".lost strong")) == ["S1", "S2", "S4", "S3", "R1"]
  tab.click("Dismantle it")
  tab.click("Detector")
  expect tab.is_visible("0 of 6 positions have a suitable module.")
}

test "every screen fits a phone" {
  set_time_limit(120s)
  tab = open_tab("/")
  tab.resize(360, 740)
  for path in [
    "/", "/bench", "/parts", "/parts/SUP-002", "/parts/M-006", "/parts/S-001", "/log", "/criteria",
  ] {
    tab.visit(path)
    expect not tab.overflows_horizontally(css("html"))
  }

  tab.click("Edit the criteria for sensors")
  expect not tab.overflows_horizontally(css("html"))
}

test "random clicks and typing never break the page" {
  set_time_limit(120s)
  open_at(each("/bench", "/parts/M2", "/parts/SUP", "/criteria"), scene()).run_random_steps(60)
}
