import test_tabs { css }
import ../rules/fixtures
import ./scene { open_at, scene }

test "each sensor is in the pile for its voltage" {
  piles = piles_of(planning.usable_sensors(scene()))
  filled = piles.filter(pile => not pile.sensors.is_empty())
  expect filled.map(pile => "{pile.from}: {pile.sensors.map(it => it.serial).join(" ")}")
    == ["100: C1 B2", "108: B1", "128: B3", "200: A1 A2", "204: A3", "208: A4"]
  expect piles_of([]).is_empty()
}

test "pointing at a set picks out its sensors" with test_tabs {
  tab = open_at("/bench", scene())
  expect tab.texts(css(".dot:not(.unmatched)")) == ["1", "1", "1", "1"]
  expect tab.count(css(".faded")) == 0
  tab.hover(css(".kit"))
  expect tab.count(css(".faded.unmatched")) == 4 and tab.count(css(".faded")) == 4
}

test "a large stock leaves room for the sets, which come a page at a time" with test_tabs {
  var register = scene()
  for i in 0..48 { fixtures.stock(edit register, "X{i}", :sensor, :a, 500) }
  tab = open_at("/bench", register)
  expect tab.bounding_box(css(".plot")).height < 300.0 and tab.count(css(".kit")) == 12

  tab.click("Next page")
  tab.click("Build set 13")
  expect tab.is_disabled("Glue it together")
}
