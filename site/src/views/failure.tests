import test_tabs { css }
import ../rules/fixtures { retest }
import ../rules/register { Register }
import ./scene { open_at }

with test_tabs

test "the rest of a batch includes parts whose batch was typed in another case" {
  var register = Register()
  for (serial, batch) in [("A1", "W7"), ("A2", "W7"), ("A3", "w7"), ("A4", "W70")] {
    register.add(serial, :sensor, batch)
    retest(edit register, serial, :a)
  }

  register.add("R1", :readout, "w7")
  retest(edit register, "A1", :failed)
  tab = open_at("/parts/A1", register)
  tab.click(css("summary"))
  expect tab.texts(css(".failure .group")) == ["The rest of the batch A A2 A A3"]
  expect tab.is_visible("Batch W7 has 2 more, which may share the fault")
  tab.click(css(".failure a", text: "A A3"))
  expect tab.texts(css(".facts dd")).last() == "w7"
}
