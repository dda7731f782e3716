// The small marks that name a grade or a part wherever one appears.
import locale
import ../rules/entries { Entry }
import ../rules/grades { Grade }
import ../rules/parts { Stamp }
import ../rules/wording
import ../workshop

pub view GradeMark(grade: Grade) {
  <span class="grade" data-grade={grade} role="img" aria-label={wording.grade(grade)}>
    {grade.symbol}
  </span>
}

// A link to a part, with its grade.
pub view PartLink(serial: Str) {
  <a class="part" href="/parts/{serial}">
    <GradeMark grade={workshop.register.grade(serial)}/>
    " {serial}"
  </a>
}

pub fn entry_text(entry: Entry) -> Text {
  at = entry.measured_at else return entry.text
  "{entry.text} Measured on {locale.date_time(at)}."
}

pub fn stamp_text(stamp: Stamp) -> Text {
  when = locale.date_time(stamp.at)
  if stamp.by.is_empty() { when } else { "{when} · {stamp.by}" }
}
