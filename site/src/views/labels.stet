// The small marks that name a grade or a part wherever one appears.
import ../rules/grades { Grade }
import ../rules/wording

pub view GradeMark(grade: Grade) {
  <span class="grade" data-grade={grade} role="img" aria-label={wording.grade(grade)}>
    {grade.symbol}
  </span>
}
