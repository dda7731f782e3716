// What each kind of part is graded by.
import icons { Icon }
import ../rules/kinds { Kind }
import ../rules/wording
import ../workshop
import ./criteria_form { CriteriaForm }
import ./layout { Layout }
import ./part_tests { Scale }

view CriteriaScreen() at "/criteria" in Layout {
  // Saving one kind would put another's form out of date, so only one is open at a time.
  var editing: Kind? = none

  <title>"Criteria · Build Register"</title>
  <header>
    <hgroup>
      <h1>"Criteria"</h1>
      <p>
        "A part's own grade is the worst of its measurements, each by its latest valid reading."
      </p>
    </hgroup>
  </header>
  for kind in Kind.all {
    <div class="card stack criteria">
      <header class="row">
        <h2>"{kind.label}s"</h2>
        <button
          class="small end"
          aria-label="Edit the criteria for {kind.noun}s"
          disabled={@editing is not none}
          on.click={@editing = kind}
        >
          <Icon name={icons.pencil}/>"Edit"
        </button>
      </header>
      if @editing == kind {
        <CriteriaForm kind={kind} on.close={@editing = none}/>
      } else {
        for measurement in workshop.criteria.of(kind) {
          <div class="fields measurement">
            <div>
              <strong>{wording.heading(measurement)}</strong>
              <small class="muted">" {wording.terms(measurement)}"</small>
            </div>
            <Scale limits={measurement.limits} reading={none}/>
          </div>
        }
      }
    </div>
  }
}
