import random
import ./fixtures { breakdown, flatness, give, measure, stamp, stock_module }
import ./grades { Limits, Reading }
import ./register { Register }

test "a good reading of one measurement hides neither a failure nor a gap in another" {
  var register = Register()
  give(edit register, :sensor, breakdown)
  register.add("S1", :sensor)
  steps: List<(List<Reading?>, Grade)> = [
    ([0.5], :pending),
    ([none, 390], :failed),
    ([0.5], :failed),
    ([none, 460], :b),
    ([3], :c),
    ([1, 500], :a),
  ]
  for (cells, grade) in steps {
    measure(edit register, "S1", cells)
    expect register.grade("S1") == grade
  }
}

test "an optional measurement is ignored until it has a reading, and once that's a void pass" {
  var register = Register()
  give(edit register, :module, Measurement { ..flatness, is_required: false })
  stock_module(edit register, "M", :a)
  expect register.grade("M") == :a
  measure(edit register, "M", [none, 151])
  expect register.grade("M") == :failed

  for (reading, grade) in [(Reading(151), Grade.pending), (150, :a)] {
    measure(edit register, "M", [none, reading])
    register.remove("M-PB", stamp.at)
    register.fit("M-PB", "M", 5, stamp.at)
    measure(edit register, "M", [600])
    expect register.grade("M") == grade
  }
}

// The model keeps just the latest reading of each measurement. When the part changes it forgets
// them, apart from which had failed.
test "a part is graded as a plain model grades it" (seed: Int) {
  var rng = random.new(seed), register = Register()
  stock_module(edit register, "M", :a)
  register.add("SUP", :support)
  var measurements = List.filled_by(rng.between(1, 4), id => Measurement {
    id,
    name: "G{id}",
    unit: "",
    limits: if id % 2 == 0 {
      Limits { a: 1, b: 2, c: 3 }
    } else {
      Limits { better: :higher, a: 3, b: 2, c: 1 }
    },
    is_required: rng.chance(0.5),
  })

  needed = rng.below(measurements.size)
  measurements[needed].is_required = true
  register.revise(:support, measurements)

  by_steps_off = [Grade.a, :a, :b, :c, :failed]
  var valid: List<Grade?> = List.filled(measurements.size, none), last = copy valid
  for _ in 0..12 {
    if rng.chance(0.2) {
      register.fit("M", "SUP", 0, stamp.at)
      register.remove("M", stamp.at)
      valid.fill(none)
    } else {
      var cells: List<Reading?> = List.filled(measurements.size, none)
      for _ in 0..rng.between(1, 3) {
        (at, off) = (rng.below(measurements.size), rng.below(5))
        cells[at] = Reading(grades.Figure.units(100 * if at % 2 == 0 { off } else { 4 - off }))
        valid[at] = by_steps_off[off]
        last[at] = by_steps_off[off]
      }

      measure(edit register, "SUP", cells)
    }

    counted = measurements.filter_map(it => if it.is_required or last[it.id] == :failed {
      some(valid[it.id] else :pending)
    } else {
      valid[it.id]
    })

    support = register.part("SUP")
    expect own_grade(support, register.criteria) == counted.min_by(grade => grade.rank)
    expect is_failed_support(support, register.criteria) == last.has(some(Grade.failed))
  }
}
