// The grades, from worst to best. A part that has no valid test is `pending`. That ranks below
// every pass, so an assembly can't pass while anything in it is unknown, and above `failed`, so
// that a missing test never hides a failure.
pub table Grade | rank: Int | label: Str | symbol: Str {
  failed        | 0         | "Failed"   | "✕"
  pending       | 1         | "Pending"  | "?"
  c             | 2         | "C"        | "C"
  b             | 3         | "B"        | "B"
  a             | 4         | "A"        | "A"
}

pub fn Grade.meets(self, needed: Grade) -> Bool { @rank >= needed.rank }

claim Grade.failed.rank < Grade.pending.rank < Grade.c.rank < Grade.b.rank < Grade.a.rank

pub fn Grade.is_pass(self) -> Bool {
  claim result == (self is :a | :b | :c)

  @meets(:c)
}

pub fn worse(first: Grade, second: Grade) -> Grade {
  claim result.rank == min(first.rank, second.rank)

  if first.meets(second) { second } else { first }
}

// What a test measures, in the unit of its measurement.
pub type Figure = Decimal(2)
pub type Reading = Figure where it >= 0, "A reading can't be negative."

// Three decimals are refused even if they end in a zero, since 1,200 may mean twelve hundred.
pub fn read_reading(typed: Str) -> Reading? {
  text = typed.replace(",", ".")
  if (text.cut('.').1 else "").size > 2 { return none }
  Reading.of(try Figure.read(text))
}

// Which readings are the better ones.
pub type Direction = lower | higher

pub fn Direction.is_better(self, first: Reading, second: Reading) -> Bool {
  if self is :lower { first < second } else { first > second }
}

// The worst reading that earns each grade.
pub data Limits { better: Direction = :lower, a: Reading, b: Reading, c: Reading }
  where better.is_better(a, b) and better.is_better(b, c)

pub fn Limits.grade(self, reading: Reading) -> Grade {
  claim (result == :a) == @is_within(reading, @a)
  claim (result == :b) == (not @is_within(reading, @a) and @is_within(reading, @b))
  claim (result == :c) == (not @is_within(reading, @b) and @is_within(reading, @c))
  claim (result == :failed) == not @is_within(reading, @c)
  claim result != :pending

  if @better.is_better(@c, reading) { return :failed }
  if @better.is_better(@b, reading) { return :c }
  if @better.is_better(@a, reading) { :b } else { :a }
}

pub spec fn Limits.is_within(self, reading: Reading, limit: Reading) -> Bool {
  if @better == :higher { reading >= limit } else { reading <= limit }
}

pub proof fn a_worse_reading_never_grades_higher(limits: Limits, low: Reading, high: Reading) {
  claim if low <= high and limits.better == :lower { limits.grade(low).meets(limits.grade(high)) }
  claim if low <= high and limits.better == :higher { limits.grade(high).meets(limits.grade(low)) }
}
