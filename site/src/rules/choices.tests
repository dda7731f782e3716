import ./fixtures { retest, stock_module }

test "a loose module's slot calls for the grade of its worst other part that passes" {
  var register = Register()
  stock_module(edit register, "M", :a)
  retest(edit register, "M-S1", :c)
  retest(edit register, "M-S2", :failed)
  retest(edit register, "M-RB", :b)
  expect [0, 1].map(slot => grade_needed(register, register.part("M"), slot)) == [:b, :c]
}
