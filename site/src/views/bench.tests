import test_tabs { css, open_tab }
import ../rules/fixtures { measure, retest, stamp, stock }
import ../rules/register { Register }
import ./scene { lacking_a_sensor, one_module, open_at, saved_text, scene }
import ./steps { record_rows, record_test, scan, tab_to }

with test_tabs

test "a suggested set becomes a module" {
  tab = open_at("/bench", scene())
  expect tab.texts(css(".kit h2")) == ["Set 1 · Inner ring"]
  expect tab.texts(css(".kit li"))
    == ["A A1 200 V", "A A2 203 V", "A A3 204 V", "A A4 208 V", "A RB readout", "A PB power"]
  expect tab.texts(css(".shortage")) == [
    "The middle ring is 1 set short, so grade B sensors are held for it.",
    "The outer ring is 2 sets short, so grade C sensors are held for it.",
  ]

  tab.click("Build set 1")
  expect tab.is_visible("At best grade A · 200–208 V")
  tab.click("Glue it together")
  expect tab.count(css(".kit")) == 0
  expect tab.texts(css(".untested a")) == ["? M-001", "? RAW"]
  tab.click(css(".untested a", text: "? M-001"))
  expect tab.texts(css(".slots a")) == ["A A1", "A A2", "A A3", "A A4", "A RB", "A PB"]
  expect tab.is_visible("Pending until it's tested.")
}

test "the voltage limit decides what matches, and is remembered" {
  tab = open_at("/bench", scene())
  tab.type("Voltage limit", "8")
  expect tab.count(css(".kit")) == 1
  tab.type("Voltage limit", "7")
  tab.reload()
  expect tab.count(css(".kit")) == 0
}

test "a set can be changed by hand, with a warning if it doesn't match" {
  tab = open_at("/bench", scene())
  tab.click("Pick by hand")
  expect tab.is_disabled("Glue it together")
  tab.click("Cancel")
  tab.click("Build set 1")
  tab.type("Sensor 1", "B3 · B · 2.50 µA at 130 V")
  expect tab.is_visible("At best grade B · 130–208 V")
  expect tab.is_visible("These sensors are 78 V apart, and your limit is 10 V.")

  tab.type("Module serial", " mc ")
  tab.click("Glue it together")
  expect tab.is_visible("MC is already in the register.")
}

test "nothing is glued if another tab has taken the last part of the set" {
  tab = open_at("/bench", scene())
  tab.click("Build set 1")
  other = open_tab("/parts/PB")
  other.click("Scrap")
  other.click("Scrap it")

  tab.click("Glue it together")
  expect tab.is_visible("PB isn't in stock.")
  tab.click("Cancel")
  tab.click(css(".kit a", text: "A A1"))
  expect tab.is_visible("In stock")
}

test "grade A sensors fill every ring before a set is called a spare" {
  var register = Register()
  register.add("SUP-1", :support)
  for i in 0..28 { stock(edit register, "A{i}", :sensor, :a, 300) }
  tab = open_at("/bench", register)
  expect tab.texts(css(".kit h2")) == [
    "Set 1 · Inner ring", "Set 2 · Middle ring", "Set 3 · Middle ring", "Set 4 · Outer ring",
    "Set 5 · Outer ring", "Set 6 · Outer ring", "Set 7 · Spare",
  ]
  expect tab.count(css(".shortage")) == 0
}

test "the sensor that an inner module is waiting for doesn't top up a middle set" {
  tab = open_at("/bench", lacking_a_sensor(302, [300, 301, 303]))
  expect tab.count(css(".kit")) == 0
  expect tab.texts(css(".hold")) == ["A A5 is held for ? M-001"]
  expect tab.is_visible("The middle ring is 2 sets short, so grade B sensors are held for it.")
  tab.click("Detector")
  expect tab.texts(css(".ring small"))[0] == "1 mounted · 0 built · 0 matched · 0 short"
}

test "a module that stock can't complete leaves its ring short" {
  var register = lacking_a_sensor(311, [305, 306, 307])
  is_retested = each(false, true)
  if is_retested { retest(edit register, "A5", :a, 310) }
  tab = open_at("/bench", register)
  expect tab.count(css(".kit")) == 0
  expect tab.texts(css(".hold")).join("")
    == if is_retested { "A A5 is held for ? M-001" } else { "" }
  tab.click("Detector")
  expect tab.texts(css(".ring small"))[0]
    == if is_retested {
      "1 mounted · 0 built · 0 matched · 0 short"
    } else {
      "0 mounted · 0 built · 0 matched · 1 short"
    }
}

test "an inner module's unbolted power board isn't given to a set" {
  var register = one_module()
  register.fit("M-001", "SUP-1", 0, stamp.at)
  register.remove("P1", stamp.at)
  for i, volts in [300, 301, 303, 304] { stock(edit register, "B{i + 1}", :sensor, :b, volts) }
  stock(edit register, "R2", :readout, :b)
  tab = open_at("/bench", register)
  expect tab.texts(css(".hold")) == ["A P1 is held for ? M-001"]
  expect tab.texts(css(".kit h2")) == ["Set 1 · Middle ring"]
  expect tab.texts(css(".kit li")) == [
    "B B1 300 V",
    "B B2 301 V",
    "B B3 303 V",
    "B B4 304 V",
    "B R2 readout",
    "No power board to spare",
  ]
}

test "the bench lists each waiting module with all of its parts" {
  var register = scene()
  for part in ["M1-PB", "M2-S1", "M2-S2"] { register.remove(part, stamp.at) }
  expect open_at("/bench", register).texts(css(".hold"))
    == ["A M1-PB is held for ? M1", "B B2 B B1 are held for ? M2"]
}

test "each shortage has a line to itself" {
  lines = open_at("/bench", scene()).bounding_boxes(css(".shortage"))
  expect lines[1].y >= lines[0].y + lines[0].height
}

test "picking by hand says which board is held, and warns while it's chosen" {
  var register = one_module()
  register.fit("M-001", "SUP-1", 0, stamp.at)
  register.remove("P1", stamp.at)
  stock(edit register, "P2", :power, :b)
  tab = open_at("/bench", register)
  tab.click("Pick by hand")
  tab.type("Power board", "P1 · A · 10 mV · held for M-001")
  expect tab.texts(css("dialog .warning")) == ["P1 is held for M-001, which is waiting for it."]
  tab.type("Power board", "P2 · B · 20 mV")
  expect tab.count(css("dialog .warning")) == 0
}

test "each kind of held part is marked and warned of as the bench says, and can still be used" {
  var register = scene()
  for part in ["M1-RB", "M1-PB", "M2-S1", "M2-S2"] { register.remove(part, stamp.at) }
  stock(edit register, "RB2", :readout, :a)
  tab = open_at("/bench", register)
  expect tab.texts(css(".hold"))
    == ["A RB A M1-PB are held for ? M1", "B B2 B B1 are held for ? M2"]

  tab.click(each("Pick by hand", "Build set 1"))
  var warnings = List<Text>()
  for (slot, line, warning) in [
    ("Sensor 1", "B1 · B · 2.50 µA at 109 V · held for M2", "B1 is held for M2"),
    ("Sensor 2", "B3 · B · 2.50 µA at 130 V", ""),
    ("Sensor 3", "C1 · C · 5 µA at 100 V", ""),
    ("Sensor 4", "B2 · B · 2.50 µA at 102 V · held for M2", "B2 is held for M2"),
    ("Readout board", "RB · A · 0.10 % · held for M1", "RB is held for M1"),
    ("Power board", "M1-PB · A · 10 mV · held for M1", "M1-PB is held for M1"),
  ] {
    tab.type(slot, line)
    if warning != "" { warnings.push("{warning}, which is waiting for it.") }
    expect tab.texts(css("dialog .held")) == warnings
  }

  tab.click("Glue it together")
  expect tab.is_visible("Built M-001 from B1, B3, C1, B2, RB and M1-PB.")
}

test "a scan names a module and doesn't build it, and nor does one dismantle its support" {
  set_time_limit(120s)
  var register = Register()
  register.add("SUP-1", :support)
  for number in 1..=4 { stock(edit register, "A{number}", :sensor, :a, 300) }
  stock(edit register, "R1", :readout, :a)
  stock(edit register, "P1", :power, :a)
  tab = open_at("/bench", register)
  tab.click("Build set 1")
  for label in ["M-046", "M-047"] { scan(tab, label) }
  expect tab.stored(:unsent, "register") == saved_text(register)
  expect tab.value("Module serial") == "M-047"
  tab_to(tab, "Glue it together")
  tab.press("enter")
  expect tab.texts(css(".untested a")) == ["? M-047"]

  record_test(tab, "M-047", "Noise (e⁻)", "600")
  tab.visit("/parts/SUP-1")
  tab.click("Fit inner position 1")
  tab.click("Bolt it on")
  mounted = tab.stored(:unsent, "register")
  tab.click("Dismantle")
  scan(tab, "A1")
  expect tab.stored(:unsent, "register") == mounted and tab.texts(css(".slots a")) == ["A M-047"]
}

test "a set with no boards takes a scanned serial, but can't be glued" {
  set_time_limit(120s)
  var register = Register()
  register.add("SUP-1", :support)
  for number in 1..=4 {
    register.add("A{number}", :sensor)
    measure(edit register, "A{number}", [0.5])
  }

  tab = open_at("/bench", register)
  tab.click("Build set 1")
  scan(tab, "M-047")
  expect tab.value("Module serial") == "M-047" and tab.is_disabled("Glue it together")
}

test "the bench names ten of the parts that are waiting for a test, and counts the rest" {
  set_time_limit(120s)
  serials = List.filled_by(12, at => "U{(at + 1).zero_pad(2)}")
  tab = open_at("/parts", Register())
  record_rows(tab, "Sensor", serials.join("\n"))
  tab.click("Bench")
  expect tab.texts(css(".untested a")) == serials[..10].map(it => "? {it}")
  expect tab.texts(css(".untested"))[0].ends_with("and 2 more")
}
