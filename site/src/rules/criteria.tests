test "a reading on a limit earns the better grade" {
  limits = standard.sensor[0].limits
  expect limits.grade(0) == :a and limits.grade(1) == :a
  expect limits.grade(1.01) == :b and limits.grade(2.5) == :b
  expect limits.grade(2.51) == :c and limits.grade(5) == :c
  expect limits.grade(5.01) == :failed
}

// The claims take the limits from the register, so this is the only check of the figures
// themselves.
test "each kind of part has its own limits" {
  expect Kind.all.map(kind => standard.of(kind)[0].limits) == [
    Limits { a: 1, b: 2.5, c: 5 },
    Limits { a: 0.1, b: 0.5, c: 1 },
    Limits { a: 10, b: 20, c: 35 },
    Limits { a: 700, b: 850, c: 1000 },
    Limits { a: 5, b: 8, c: 12 },
  ]
}

test "a kind has one to four measurements with different names, and one is required" {
  first = standard.sensor[0]
  four = List.filled_by(4, id => Measurement { ..first, id, name: "É{id}", is_required: id == 3 })
  expect flaw_of(four) is none
  expect flaw_of(four + [first]) == :too_many
  expect flaw_of(four[..3]) == :none_required and flaw_of([]) == :none_required
  expect flaw_of([Measurement { ..first, name: " " }]) == :blank_name
  expect flaw_of([first, four[1], Measurement { ..first, name: "leakage CURRENT" }])
    == :same_name("leakage CURRENT")
  expect flaw_of([four[3], Measurement { ..first, name: "é3" }]) is none
}

test "criteria differ if any kind's measurements do, in anything but their ids" {
  kind = each(Kind.all)
  was = standard.of(kind)[0]
  (now, differs) = each(
    (Measurement { ..was, id: 3 }, false),
    (Measurement { ..was, name: was.name.upper_ascii() }, true),
    (Measurement { ..was, unit: "" }, true),
    (Measurement { ..was, limits: Limits { ..was.limits, c: was.limits.c + 0.01 } }, true),
  )
  var other = copy standard
  edit measurements = other.of(kind)
  measurements = [now]
  expect other.differs_from(standard) == differs and standard.differs_from(other) == differs
}
