import ./fixtures { full_support, stamp }
import ./grading { own_grade }

test "a module gives back its power board, and loses the rest with the glue" {
  var register = full_support()
  salvage = dismantle(edit register, "M2", stamp.at)
  expect salvage.reusable == ["M2-PB"]
  expect salvage.lost == ["M2-S1", "M2-S2", "M2-S3", "M2-S4", "M2-RB"]
  expect register.part("M2").place == :scrapped
  expect register.part("SUP").slots[1] is none
    and own_grade(register.part("SUP"), register.criteria) == :pending
}

test "a support gives back whole modules, whose tests stay valid" {
  var register = full_support()
  salvage = dismantle(edit register, "SUP", stamp.at)
  expect salvage == Salvage { reusable: ["M1", "M2", "M3", "M4", "M5", "M6"] }
  expect register.grade("M4") == :a
  expect register.part("SUP").place == :stock and register.contents("SUP").is_empty()
}

test "a module that's opened along with its support is split like any other" {
  salvage = preview(full_support(), "SUP", ["M3"])
  expect salvage.reusable == ["M1", "M2", "M3-PB", "M4", "M5", "M6"]
  expect salvage.lost == ["M3-S1", "M3-S2", "M3-S3", "M3-S4", "M3-RB"]
}

test "a module can't be dismantled twice" {
  var register = full_support()
  _ = dismantle(edit register, "M2", stamp.at)
  expect dismantle(edit register, "M2", stamp.at) fails :not_in_stock("M2")
}
