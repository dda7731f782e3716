// The field that says when a test was measured.
import locale
import time { Date, TimeOfDay }
import ../rules/wording

// An earlier year is a slip, such as 27 for 2027.
const first_year = 2000

pub type Timing = blank | at(Moment) | incomplete | skipped | early | future

pub fn Timing.moment(self) -> Moment? {
  if self is :at(moment) { moment } else { none }
}

// Returns why the time is refused.
pub fn Timing.problem(self) -> Text? {
  match self {
    :blank | :at(_) => none
    :incomplete =>
      "That date and time is incomplete, or doesn't exist. Finish it, or clear all of it."
    :skipped => "That time doesn't exist, since the clocks went forward."
    :early => "That time is before {first_year}. Check the year."
    :future => wording.refusal(:future_time)
  }
}

fn read_timing(typed: Str, now: Moment) -> Timing {
  if typed.is_empty() { return :blank }
  (day_text, some(time_text)) = typed.cut('T') else return :incomplete
  (some(day), some(of_day)) =
    (Date.parse(day_text), TimeOfDay.parse(time_text)) else return :incomplete
  if day.year < first_year { return :early }
  at = locale.moment_at(day, of_day) else panic("a browser knows its own time zone")
  if at > now { return :future }

  // A time that the clocks skipped has been moved forward, and so doesn't read back.
  if locale.utc_offset(at) != day.at(of_day) - at { :skipped } else { :at(at) }
}

pub view TimeField(edit timing: Timing) {
  var typed = ""

  // A browser gives no text for a half-filled field or for 30 February, and has no input event
  // until that text changes. Only its being invalid tells it from a blank.
  fn look() {
    is_partial = @typed.is_empty() and not Window.find("#measured-at:invalid", "id").is_empty()
    @timing = if is_partial { :incomplete } else { read_timing(@typed, Clock.now()) }
  }

  task wait_until_past {
    run while @timing is :future

    loop {
      await sleep(1s)
      look()
    }
  }

  <label>
    "Measured at"
    <input
      id="measured-at"
      aria-label="Measured at"
      type="datetime-local"
      max="9999-12-31T23:59"
      on.input={
        @typed = value
        look()
      }
      on.keyup={look()}
      on.blur={look()}
      on.invalid.prevent={look()}
    />
    <small>"Leave this blank if it was measured just now."</small>
  </label>
}
