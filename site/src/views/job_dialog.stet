// The dialog in which every job is confirmed.
import widgets/dialog
import widgets/toasts
import ../rules/intake { Raise }
import ../rules/logbook { Identity, Job }
import ../rules/register { Refusal }
import ../rules/wording
import ../workshop { Basis, Deleted, StaleBasis, UnagreedRaise, Unreadable }
import ./scanning { scanner }

// A scanner's keys come closer together than this.
const longest_scan_gap = 200ms

const stale_basis =
  "Another tab has changed these parts' criteria, so nothing was recorded. Cancel, and start again."

// `jobs` is empty until the form is complete. If the register refuses them, the dialog stays open
// and says why. A click outside does nothing, so that a slip can't lose what's been entered.
//
// A scan ends in Enter, so only the button itself does the jobs, unless `confirms_on_enter` says
// that a field may too. Otherwise a scan that no text field takes goes to `on.scan`.
//
// If the dialog is `about` a part, and another tab then does something to that part or changes
// what's in it, the jobs may no longer be what was meant, and can't be done. Nor can tests,
// once another tab has changed the criteria that are their `basis`, or any job once that part or
// one that it `also_needs` has been deleted.
pub view JobDialog(
  title: Str,
  accept: Str,
  jobs: [Job],
  about: Str? = none,
  also_needs: [Text] = [],
  agreed_raises: [Raise]? = none,
  basis: Basis? = none,
  is_destructive: Bool = false,
  confirms_on_enter: Bool = false,
  on.scan: Text,
  on.close,
  on.done: List<Job>,
  children: view(),
) {
  var refused: (List<Job>, Text)? = none
  live history = about.map(serial => workshop.book.history(serial))
  var history_at_first = @history
  live is_stale = @history != @history_at_first
  var meant_for = identities(about, also_needs)
  live deleted = @meant_for.first_where(it => not workshop.book.still_has(it))?.serial
  live is_basis_stale = basis is some(seen) and not seen.holds_in(workshop.criteria)
  live is_ready = not jobs.is_empty() and not @is_stale and not @is_basis_stale and @deleted is none
  live scans = scanner(on.scan: take_scan(value))

  // The focus leaves the button, which the scan may disable.
  fn take_scan(label: Text) {
    Window.focus("job")
    on.scan(label)
  }

  // A space presses a button, but may turn out to be the start of a scan.
  action press_button() {
    skip if running

    if @scans.typed == " " {
      await sleep(longest_scan_gap)
      if @scans.typed != " " { return }
    }

    @scans.start_over()
    submit()
  }

  fn submit() {
    if not @is_ready { return }
    done = copy jobs
    outcome = workshop.run(done, @meant_for, agreed_raises, basis) catch reason {
      why: Text = match reason {
        Refusal(it) => wording.refusal(it)
        Unreadable(_) => "The saved register can't be read, so nothing can be recorded. Download it, and then restore a backup or start again from the Workshop menu."
        Deleted(it) => wording.deleted(it.serial)
        StaleBasis(_) => stale_basis
        UnagreedRaise(_) => {
          toasts.show("Another tab has changed these parts, so nothing was recorded.", kind: :error)
          return
        }
      }

      @refused = (done, why)
      return
    }

    toasts.show(outcome)
    on.done(done)
    on.close()
  }

  <dialog.AlertDialog
    id="job"
    class="job"
    tabindex="-1"
    aria-label={title}
    on.keydown={if not confirms_on_enter { @scans.hear(event) }}
    on.focusin={@scans.start_over()}
    on.close={on.close()}
  >
    <form on.submit={if confirms_on_enter { submit() }}>
      <h2>{title}</h2>
      children()
      if @deleted is some(serial) {
        <p class="alert danger" role="alert">{wording.deleted(serial)}</p>
      } else if @is_basis_stale {
        <p class="alert danger" role="alert">{stale_basis}</p>
      } else if @is_stale and about is some(serial) {
        <p class="alert danger" role="alert">"{serial} has just been changed in another tab."</p>
      } else if @refused is some((tried, reason)) and tried == jobs {
        <p class="alert danger" role="alert">{reason}</p>
      }
      <footer>
        <button type="button" on.click={on.close()}>"Cancel"</button>
        <button
          type={if confirms_on_enter { "submit" } else { "button" }}
          class={if is_destructive { "danger" } else { "primary" }}
          disabled={not @is_ready}
          on.click={if not confirms_on_enter { press_button() }}
        >
          {accept}
        </button>
      </footer>
    </form>
  </dialog.AlertDialog>
}

fn identities(about: Str?, others: [Text]) -> List<Identity> {
  serials: List<Text> = if about is some(serial) { [Text(serial)] + others } else { copy others }
  serials.filter_map(it => workshop.book.identity(it))
}
