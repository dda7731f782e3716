// Shows what a change of criteria would regrade, and saves it.
import ../rules/revising { Preview, Revision }
import ../rules/wording
import ../workshop
import ./job_dialog { JobDialog }

// The lists stay as they were first shown, so that they can't change under someone who's saving.
pub view PreviewDialog(revision: Revision, on.again, on.close, on.done) {
  live is_current = (revising.propose(workshop.register, revision.kind, revision.measurements)
      == revision) catch _ {
    false
  }

  <JobDialog
    title="Change the criteria for {revision.kind.noun}s"
    accept="Save the criteria"
    jobs={if @is_current { [:revise(revision)] } else { [] }}
    premises={[]}
    confirms_on_enter={true}
    on.close={on.close()}
    on.done={on.done()}
  >
    <Lists preview={revision.preview}/>
    if workshop.criteria != revision.was {
      <p class="alert danger" role="alert">{wording.refusal(:criteria_changed)}</p>
    } else if not @is_current {
      <p class="alert danger" role="alert">
        "{wording.refusal(:preview_changed)} "
        <button type="button" class="link" on.click={on.again()}>"Preview it again"</button>
      </p>
    }
  </JobDialog>
}

view Lists(preview: Preview) {
  if preview.regrades.is_empty() {
    <p class="count">"No part's grade would change."</p>
  } else {
    <p class="count">"{preview.regrades.size.with_noun("part", "parts")} would change grade."</p>
    <div class="listed" tabindex="0" role="group" aria-label="Grades that would change">
      <ul>
        for change in preview.regrades {
          <li>
            <strong>{change.serial}</strong>": {wording.change(change.from, change.to)}"
          </li>
        }
      </ul>
    </div>
  }
  if not preview.now_failed.is_empty() {
    <p class="alert warning supports">
      "{wording.list(preview.now_failed)} would start to count as failed."
    </p>
  }
  if not preview.no_longer_failed.is_empty() {
    <p class="alert supports">
      "{wording.list(preview.no_longer_failed)} would no longer count as failed."
    </p>
  }
}
