// The dialog in which every job is confirmed.
import widgets/dialog
import widgets/toasts
import ../rules/logbook { Job }
import ../rules/premises { Premise }
import ../rules/register { Refusal }
import ../rules/wording
import ../workshop { FalsePremise, Unreadable }
import ./scanning { scanner }

// A scanner's keys come closer together than this.
const longest_scan_gap = 200ms

// `jobs` is empty until the form is complete. If the register refuses them, the dialog stays open
// and says why. A click outside does nothing, so that a slip can't lose what's been entered.
//
// A scan ends in Enter, so only the button itself does the jobs, unless `confirms_on_enter` says
// that a field may too. Otherwise a scan that no text field takes goes to `on.scan`.
//
// The jobs can't be done once another tab has made one of the `premises` false, and the dialog
// names the first that is. premises.stet says which a dialog needs.
pub view JobDialog(
  title: Str,
  accept: Str,
  jobs: [Job],
  premises: [Premise],
  is_destructive: Bool = false,
  confirms_on_enter: Bool = false,
  on.scan: Text,
  on.close,
  on.done: List<Job>,
  children: view(),
) {
  var refused: (List<Job>, Text)? = none
  live outdated = premises.first_where(it => it.is_outdated(workshop.book))
  live is_ready = not jobs.is_empty() and @outdated is none
  live scans = scanner(on.scan: take_scan(value))

  // The focus leaves the button, which the scan may disable.
  fn take_scan(label: Text) {
    Window.focus("job")
    on.scan(label)
  }

  // A space presses a button, but may turn out to be the start of a scan.
  action press_button() {
    skip if running

    if @scans.typed == " " {
      await sleep(longest_scan_gap)
      if @scans.typed != " " { return }
    }

    @scans.start_over()
    submit()
  }

  fn submit() {
    if not @is_ready { return }
    done = copy jobs
    outcome = workshop.run(done, premises) catch reason {
      why: Text = match reason {
        Refusal(it) => wording.refusal(it)
        Unreadable(_) => "The saved register can't be read, so nothing can be recorded. Download it, and then restore a backup or start again from the Workshop menu."
        FalsePremise(it) => {
          // The new raises will clear the tick and so empty `jobs`, which would hide an alert.
          if it.premise is :only_raises(_) {
            toasts.show(complaint(it.premise), kind: :error)
            return
          }

          complaint(it.premise)
        }
      }

      @refused = (done, why)
      return
    }

    toasts.show(outcome)
    on.done(done)
    on.close()
  }

  <dialog.AlertDialog
    id="job"
    class="job"
    tabindex="-1"
    aria-label={title}
    on.keydown={if not confirms_on_enter { @scans.hear(event) }}
    on.focusin={@scans.start_over()}
    on.close={on.close()}
  >
    <form on.submit={if confirms_on_enter { submit() }}>
      <h2>{title}</h2>
      children()
      if @outdated is some(premise) {
        <p class="alert danger" role="alert">{complaint(premise)}</p>
      } else if @refused is some((tried, reason)) and tried == jobs {
        <p class="alert danger" role="alert">{reason}</p>
      }
      <footer>
        <button type="button" on.click={on.close()}>"Cancel"</button>
        <button
          type={if confirms_on_enter { "submit" } else { "button" }}
          class={if is_destructive { "danger" } else { "primary" }}
          disabled={not @is_ready}
          on.click={if not confirms_on_enter { press_button() }}
        >
          {accept}
        </button>
      </footer>
    </form>
  </dialog.AlertDialog>
}

fn complaint(premise: Premise) -> Text {
  match premise {
    :same_part(part) => wording.deleted(part.serial)
    :same_history(serial, _) => "{serial} has just been changed in another tab."
    :same_criteria(_, _) => "Another tab has changed these parts' criteria, so nothing was recorded. Cancel, and start again."
    :only_raises(_) => "Another tab has changed these parts, so nothing was recorded."
  }
}
