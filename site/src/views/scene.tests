// The small workshops that the page tests start from.
import json
import test_tabs { BrowserTab, open_tab }
import ../rules/fixtures { book_of, full_support, measure, retest, stamp, stock, stock_module }
import ../rules/logbook { Logbook }
import ../rules/register { Register }
import ../rules/test_results { Volts }
import ../workshop { Saved }

// SUP is full and all grade A. TOP has only MB, a grade B module, in a middle position. In stock
// are MC, a grade C module, four matching A sensors, three B, a stray C, an untested one and two
// boards.
pub fn scene() -> Register {
  var register = full_support()
  register.add("TOP", :support)
  stock_module(edit register, "MB", :b)
  register.fit("MB", "TOP", 1, stamp.at)
  stock_module(edit register, "MC", :c)
  for i, volts in [200, 203, 204, 208] { stock(edit register, "A{i + 1}", :sensor, :a, volts) }
  for i, volts in [109, 102, 130] { stock(edit register, "B{i + 1}", :sensor, :b, volts) }
  stock(edit register, "C1", :sensor, :c, 100)
  stock(edit register, "RAW", :sensor, :pending)
  stock(edit register, "RB", :readout, :a)
  stock(edit register, "PB", :power, :a)
  register
}

// SUP-1 is empty, and M-001 is in stock. It's grade A, and has A1 to A4 at 300 V, R1 and P1.
pub fn one_module() -> Register {
  var register = Register()
  register.add("SUP-1", :support)
  register.add("M-001", :module)
  for number in 1..=4 { stock(edit register, "A{number}", :sensor, :a, 300) }
  stock(edit register, "R1", :readout, :a)
  stock(edit register, "P1", :power, :a)
  for slot, part in ["A1", "A2", "A3", "A4", "R1", "P1"] {
    register.fit(part, "M-001", slot, stamp.at)
  }

  retest(edit register, "M-001", :a)
  register
}

// M-001 is in SUP-1's inner position, and has lost A1. In stock are A5, and B1 and so on.
pub fn lacking_a_sensor(a5_volts: Volts, b_volts: [Volts]) -> Register {
  var register = one_module()
  register.fit("M-001", "SUP-1", 0, stamp.at)
  retest(edit register, "A1", :failed, 300)
  register.remove("A1", stamp.at)
  stock(edit register, "A5", :sensor, :a, a5_volts)
  for i, volts in b_volts { stock(edit register, "B{i + 1}", :sensor, :b, volts) }
  register
}

// The page saved this before registers had criteria. It has M-001 and its parts, all grade A.
pub const old_backup: Str = embed "before_criteria.json"

// The page saved this before tests had times, in January 2027, always at 09:00. M-001 was built,
// tested and mounted on SUP-1 on the 2nd, and its power board was replaced on the 5th. S5 read
// 0.5 µA on the 4th, and 2 µA on the 6th.
pub const undated_backup: Str = embed "before_times.json"

// This is `one_module`, with readings that are well inside the limits.
pub fn measured_module() -> Register {
  var register = one_module()
  for number in 1..=4 { measure(edit register, "A{number}", [0.5]) }
  measure(edit register, "R1", [0.05])
  measure(edit register, "P1", [5])
  measure(edit register, "M-001", [600])
  register
}

pub fn book_text(book: Logbook) -> Text { json.encode(Saved { book }) }

pub fn saved_text(register: Register) -> Text { book_text(book_of(register)) }

// Opens a screen in a browser that has this text as its saved register.
pub fn open_saved(path: Str, text: Str) -> BrowserTab {
  tab = open_tab("/nowhere")
  tab.store(:unsent, "register", text)
  tab.visit(path)
  tab
}

pub fn open_at(path: Str, register: Register) -> BrowserTab {
  open_saved(path, saved_text(register))
}
