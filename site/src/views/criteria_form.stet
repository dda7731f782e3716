// Edits one kind's measurements. Nothing is saved until the preview has been agreed to.
import icons { Icon }
import ../rules/criteria { Criteria, most_measurements }
import ../rules/drafts { Draft }
import ../rules/grades { Direction }
import ../rules/kinds { Kind }
import ../rules/revising { Revision }
import ../rules/wording
import ../workshop
import ./preview_dialog { PreviewDialog }

pub view CriteriaForm(kind: Kind, on.close) {
  var at_first: Criteria = workshop.criteria
  var typed = @at_first.of(kind).map(it => drafts.of(it))
  var refused: (List<Draft>, Text)? = none
  var shown: Revision? = none
  live is_stale = workshop.criteria != @at_first
  live fixed = @at_first.of(kind).filter(it => workshop.register.has_readings(kind, it))

  fn refuse(why: Str) { @refused = (@typed, why) }

  fn preview() {
    @shown = none
    @refused = none
    if @is_stale { return }
    measurements = drafts.read_all(@typed) catch bad { return refuse(bad.why) }
    if measurements == @at_first.of(kind) { return refuse("Nothing has been changed.") }
    @shown = revising.propose(workshop.register, kind, measurements) catch reason {
      return refuse(wording.refusal(reason))
    }
  }

  <form on.submit={preview()}>
    for at, draft in @typed {
      <DraftFields
        number={at + 1}
        draft={edit @typed[at]}
        is_fixed={@fixed.any(it => it.id == draft.id)}
        on.remove={@typed.retain(it => it.id != draft.id)}
      />
    }
    <div class="row">
      <button
        type="button"
        disabled={@typed.size >= most_measurements}
        on.click={@typed.push(drafts.blank(@at_first.of(kind), @typed))}
      >
        <Icon name={icons.plus}/>"Add a measurement"
      </button>
      if @typed.size >= most_measurements {
        <small class="muted">{drafts.reason(:too_many)}</small>
      }
    </div>
    if @is_stale {
      <p class="alert danger" role="alert">{wording.refusal(:criteria_changed)}</p>
    } else if @refused is some((tried, reason)) and tried == @typed {
      <p class="alert danger" role="alert">{reason}</p>
    }
    <footer>
      <button type="button" on.click={on.close()}>"Discard"</button>
      <button class="primary" disabled={@is_stale}>"Preview the change"</button>
    </footer>
  </form>
  if @shown is some(revision) {
    <PreviewDialog
      revision={revision}
      on.again={preview()}
      on.close={@shown = none}
      on.done={on.close()}
    />
  }
}

view DraftFields(number: Int, edit draft: Draft, is_fixed: Bool, on.remove) {
  <fieldset>
    <legend>"Measurement {number}"</legend>
    <div class="cells">
      <label class="name">
        "Name" <input aria-label="Name {number}" autofocus value={edit @draft.name}/>
      </label>
      <label>
        "Unit"
        <input
          aria-label="Unit {number}"
          placeholder="None"
          disabled={is_fixed}
          value={edit @draft.unit}
        />
      </label>
      <label>
        "Better"
        <select aria-label="Better {number}" disabled={is_fixed} value={edit @draft.better}>
          for way in Direction.all { <option value={way.name}>{way.name}</option> }
        </select>
      </label>
      <Limit grade="A" number={number} typed={edit @draft.a}/>
      <Limit grade="B" number={number} typed={edit @draft.b}/>
      <Limit grade="C" number={number} typed={edit @draft.c}/>
    </div>
    <div class="row">
      <label>
        <input type="checkbox" aria-label="Required {number}" checked={edit @draft.is_required}/>
        "Required"
      </label>
      if is_fixed {
        <small class="muted end fixed">
          "It has readings, so it can't be removed, and its unit and direction are fixed."
        </small>
      } else {
        <button
          type="button"
          class="ghost small end"
          aria-label="Remove {number}"
          on.click={on.remove()}
        >
          "Remove"
        </button>
      }
    </div>
  </fieldset>
}

view Limit(grade: Str, number: Int, edit typed: Text) {
  <label>
    "Limit for {grade}"
    <input aria-label="Limit for {grade} {number}" inputmode="decimal" value={edit @typed}/>
  </label>
}
