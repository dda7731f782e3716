// The dialog in which every job is confirmed.
import widgets/dialog
import widgets/toasts
import ../rules/logbook { Job }
import ../rules/premises { Premise }
import ../rules/register { Refusal }
import ../rules/wording
import ../workshop { FalsePremise, Unreadable }
import ./scanning { scanner }

const dialog_id = "job"

// `jobs` is empty until the form is complete. If the register refuses them, the dialog stays open
// and says why. A click outside does nothing, so that a slip can't lose what's been entered.
//
// A scan ends in Enter, so only the button itself does the jobs, unless `confirms_on_enter` says
// that a field may too. Otherwise a scan that no text field takes goes to `on.scan`.
//
// The jobs can't be done once another tab has made one of the `premises` false, and the dialog
// names the first that is. premises.stet says which a dialog needs.
pub view JobDialog(
  title: Str,
  accept: Str,
  jobs: [Job],
  premises: [Premise],
  is_destructive: Bool = false,
  confirms_on_enter: Bool = false,
  on.scan: Text,
  on.close,
  on.done: List<Job>,
  children: view(),
) {
  var refused: (List<Job>, Text)? = none
  live outdated = premises.first_where(it => it.is_outdated(workshop.book))
  live is_ready = not jobs.is_empty() and @outdated is none
  live problem: Text? = if @outdated is some(premise) {
    complaint(premise)
  } else if @refused is some((tried, reason)) and tried == jobs {
    reason
  } else {
    none
  }

  live look: HtmlName = if is_destructive { "danger" } else { "primary" }
  live scans = scanner(dialog_id, on.scan: on.scan(value), on.press: submit())

  fn submit() {
    if not @is_ready { return }
    done = copy jobs
    outcome = workshop.run(done, premises) catch reason {
      why: Text = match reason {
        Refusal(it) => wording.refusal(it)
        Unreadable(_) => "The saved register can't be read, so nothing can be recorded. Download it, and then restore a backup or start again from the Workshop menu."
        FalsePremise(it) => {
          // The new raises will clear the tick and so empty `jobs`, which would hide an alert.
          if it.premise is :only_raises(_) {
            toasts.show(complaint(it.premise), kind: :error)
            return
          }

          complaint(it.premise)
        }
      }

      @refused = (done, why)
      return
    }

    toasts.show(outcome)
    on.done(done)
    on.close()
  }

  if confirms_on_enter {
    <Frame title={title} problem={@problem} on.submit={submit()} on.close={on.close()}>
      children()
      view button() {
        <button type="submit" class={@look} disabled={not @is_ready}>{accept}</button>
      }
    </Frame>
  } else {
    <Frame
      title={title}
      problem={@problem}
      on.keydown={@scans.hear(event)}
      on.focusin={@scans.start_over()}
      on.close={on.close()}
    >
      children()
      view button() {
        <button
          type="button"
          class={@look}
          disabled={not @is_ready}
          on.click={@scans.press_button()}
        >
          {accept}
        </button>
      }
    </Frame>
  }
}

// `button` is the one that does the jobs.
view Frame(
  title: Str,
  problem: Text?,
  on.submit,
  on.close,
  children: view(),
  button: view(),
  ...dialog,
) {
  <dialog.AlertDialog
    id={dialog_id}
    class="job"
    tabindex="-1"
    aria-label={title}
    on.close={on.close()}
    ...
  >
    <form on.submit={on.submit()}>
      <h2>{title}</h2>
      children()
      if problem is some(text) { <p class="alert danger" role="alert">{text}</p> }
      <footer>
        <button type="button" on.click={on.close()}>"Cancel"</button>
        button()
      </footer>
    </form>
  </dialog.AlertDialog>
}

fn complaint(premise: Premise) -> Text {
  match premise {
    :same_part(part) => wording.deleted(part.serial)
    :same_history(serial, _) => "{serial} has just been changed in another tab."
    :same_criteria(_, _) => "Another tab has changed these parts' criteria, so nothing was recorded. Cancel, and start again."
    :only_raises(_) => "Another tab has changed these parts, so nothing was recorded."
  }
}
