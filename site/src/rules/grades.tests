test "where higher is better, a reading on a limit earns that grade" {
  limits = Limits { better: :higher, a: 500, b: 450, c: 400 }
  expect limits.grade(9999) == :a and limits.grade(500) == :a
  expect limits.grade(499.99) == :b and limits.grade(450) == :b
  expect limits.grade(449.99) == :c and limits.grade(400) == :c
  expect limits.grade(399.99) == :failed and limits.grade(0) == :failed
}
