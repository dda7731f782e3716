// A kind's measurements as they're being typed, and why they can't be used if they can't.
import ./criteria { Flaw, Measurement, Measurements, flaw_of, most_measurements }
import ./grades { Direction, Limits, Reading, read_reading }
import ./wording

pub data Draft {
  key id: Int,
  name: Text = "",
  unit: Text = "",
  better: Direction = :lower,
  a: Text = "",
  b: Text = "",
  c: Text = "",
  is_required: Bool = true,
}

pub data BadDraft { why: Text }

pub fn of(measurement: Measurement) -> Draft {
  Draft {
    id: measurement.id,
    name: measurement.name,
    unit: measurement.unit,
    better: measurement.limits.better,
    a: wording.figure(measurement.limits.a),
    b: wording.figure(measurement.limits.b),
    c: wording.figure(measurement.limits.c),
    is_required: measurement.is_required,
  }
}

// Its id is new even to those that have been removed from the drafts, so it can't take their place.
pub fn blank(saved: [Measurement], drafts: [Draft]) -> Draft {
  claim saved.all(it => it.id < result.id) and drafts.all(it => it.id < result.id)

  Draft { id: ((saved.map(it => it.id) + drafts.map(it => it.id)).max() else 0) + 1 }
}

pub fn read_all(drafts: [Draft]) -> Measurements {
  // The other reasons go by name, so a blank one is reported first.
  if drafts.any(it => it.name.is_blank()) { fail BadDraft { why: reason(:blank_name) } }
  measurements = drafts.map(draft => read_draft(draft))
  if flaw_of(measurements) is some(flaw) { fail BadDraft { why: reason(flaw) } }
  measurements
}

fn read_draft(draft: Draft) -> Measurement {
  (name, better) = (draft.name.trim(), draft.better)
  a = read_limit(name, "A", draft.a)
  b = read_limit(name, "B", draft.b)
  c = read_limit(name, "C", draft.c)
  if not (better.is_better(a, b) and better.is_better(b, c)) {
    way = if better is :lower { "rise" } else { "fall" }
    fail BadDraft {
      why: "The limits of {name} have to {way} from A to B to C, since {better.name} is better.",
    }
  }

  Measurement {
    id: draft.id,
    name,
    unit: draft.unit.trim(),
    limits: Limits { better, a, b, c },
    is_required: draft.is_required,
  }
}

fn read_limit(name: Str, grade: Str, typed: Str) -> Reading {
  read_reading(typed.trim()) else fail BadDraft {
    why: "{name} needs a limit for {grade} that's 0 or more, with at most two decimals.",
  }
}

pub fn reason(flaw: Flaw) -> Text {
  match flaw {
    :too_many => "A kind has at most {most_measurements} measurements."
    :blank_name => "Each measurement needs a name."
    :same_name(name) => "Two measurements are named “{name}”."
    :none_required => "At least one measurement has to be required."
  }
}
