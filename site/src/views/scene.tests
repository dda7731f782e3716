// The small workshop that the page tests start from.
import json
import test_tabs { BrowserTab, open_tab }
import ../rules/fixtures { full_support, stock, stock_module }
import ../rules/register { Register }

// SUP is full and all grade A. TOP has only MB, a grade B module, in a middle position. In stock
// are MC, a grade C module, four matching A sensors, three B, a stray C, an untested one and two
// boards.
pub fn scene() -> Register {
  var register = full_support()
  register.add("TOP", :support)
  stock_module(edit register, "MB", :b)
  register.fit("MB", "TOP", 1)
  stock_module(edit register, "MC", :c)
  for i, volts in [200, 203, 204, 208] { stock(edit register, "A{i + 1}", :sensor, :a, volts) }
  for i, volts in [109, 102, 130] { stock(edit register, "B{i + 1}", :sensor, :b, volts) }
  stock(edit register, "C1", :sensor, :c, 100)
  stock(edit register, "RAW", :sensor, :pending)
  stock(edit register, "RB", :readout, :a)
  stock(edit register, "PB", :power, :a)
  register
}

pub fn open_at(path: Str, register: Register) -> BrowserTab {
  tab = open_tab("/nowhere")
  tab.store(:unsent, "register", json.fill(`{"book": {"register": ?}}`, register))
  tab.visit(path)
  tab
}
