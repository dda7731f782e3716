// The grades, from worst to best. A part that has no valid test is `pending`. That ranks below
// every pass, so an assembly can't pass while anything in it is unknown, and above `failed`, so
// that a missing test never hides a failure.
pub table Grade | rank: Int | label: Str | symbol: Str {
  failed        | 0         | "Failed"   | "✕"
  pending       | 1         | "Pending"  | "?"
  c             | 2         | "C"        | "C"
  b             | 3         | "B"        | "B"
  a             | 4         | "A"        | "A"
}

pub fn Grade.meets(self, needed: Grade) -> Bool { @rank >= needed.rank }

claim Grade.failed.rank < Grade.pending.rank < Grade.c.rank < Grade.b.rank < Grade.a.rank

pub fn Grade.is_pass(self) -> Bool {
  claim result == (self is :a | :b | :c)

  @meets(:c)
}

pub fn worse(first: Grade, second: Grade) -> Grade {
  claim result.rank == min(first.rank, second.rank)

  if first.meets(second) { second } else { first }
}

// What a test measures, in the unit of the part's kind. Lower is always better.
pub type Figure = Decimal(2)
pub type Reading = Figure where it >= 0, "A reading can't be negative."

// The highest reading that earns each grade.
pub data Limits { a: Reading, b: Reading, c: Reading } where a < b < c

pub fn Limits.grade(self, reading: Reading) -> Grade {
  claim (result == :a) == (reading <= @a)
  claim (result == :b) == (@a < reading <= @b)
  claim (result == :c) == (@b < reading <= @c)
  claim (result == :failed) == (reading > @c)
  claim result != :pending

  if reading <= @a { return :a }
  if reading <= @b { return :b }
  if reading <= @c { :c } else { :failed }
}

pub proof fn a_worse_reading_never_grades_higher(limits: Limits, low: Reading, high: Reading) {
  claim if low <= high { limits.grade(low).meets(limits.grade(high)) }
}
