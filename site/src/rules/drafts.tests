import ./kinds
import ./fixtures { breakdown }

const leakage = of(criteria.standard.sensor[0])

test "a measurement reads back from its draft" {
  measurements: List<Measurement> = [criteria.standard.of(each(kinds.Kind.all))[0], breakdown]
  expect read_all(measurements.map(it => of(it))) == measurements
}

test "a draft is trimmed, and its limits are written like readings" {
  typed = Draft { id: 7, name: " Bow ", unit: " ", a: "0", b: " 0,5", c: "12.25 " }
  expect read_all([typed])
    == [Measurement { id: 7, name: "Bow", unit: "", limits: Limits { a: 0, b: 0.5, c: 12.25 } }]
  expect read_all([
    Draft { ..typed, c: each("", "-1", "1.234", "1,200", "lots", "9".repeat(30)) },
  ]) fails BadDraft { why: "Bow needs a limit for C that's 0 or more, with at most two decimals." }
}

test "each draft that can't be used has its reason" {
  (drafts, why): (List<Draft>, Text) = each(
    (
      [Draft { ..leakage, a: "1", b: "1", c: "5" }],
      "The limits of Leakage current have to rise from A to B to C, since lower is better.",
    ),
    (
      [leakage, Draft { ..of(breakdown), a: "400", b: "450", c: "500" }],
      "The limits of Breakdown have to fall from A to B to C, since higher is better.",
    ),
    (
      [leakage, Draft { ..of(breakdown), name: "leakage current " }],
      "Two measurements are named “leakage current”.",
    ),
    ([leakage, Draft { id: 1 }], "Each measurement needs a name."),
    (
      List.filled_by(5, id => Draft { ..leakage, id, name: "G{id}" }),
      "A kind has at most 4 measurements.",
    ),
    ([Draft { ..leakage, is_required: false }], "At least one measurement has to be required."),
    ([], "At least one measurement has to be required."),
  )
  expect (read_all(drafts).map(it => it.name).join("") catch bad { bad.why }) == why
}

test "a new draft doesn't take the id of a measurement that's been removed" {
  expect blank([criteria.standard.sensor[0], breakdown], [leakage]).id == 2
}
