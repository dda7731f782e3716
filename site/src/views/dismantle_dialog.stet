// Shows what taking an assembly apart would save and lose, and the other ways for a part to leave.
import icons { Icon }
import router
import ../rules/grading { is_failed_support }
import ../rules/parts { Part }
import ../rules/premises { Premise }
import ../rules/salvage { Salvage }
import ../workshop
import ./consequences { VoidsTests }
import ./job_dialog { JobDialog }
import ./labels { GradeMark }

pub view DismantleDialog(assembly: Part, premises: [Premise], on.close) {
  var ticked = Set<Text>()
  live inside = workshop.register.parts_in(assembly.serial)
  live opened = @inside.filter(module => @ticked.has(module))
  live outcome = salvage.preview(workshop.register, assembly.serial, @opened) catch _ { Salvage {} }
  live voided = if assembly.kind is :support {
    [assembly.serial]
  } else {
    workshop.register.assemblies_around(assembly.serial)
  }

  <JobDialog
    title="Dismantle {assembly.serial}"
    accept="Dismantle it"
    jobs={[:dismantle(assembly.serial, @opened)]}
    premises={premises}
    is_destructive={true}
    on.close={on.close()}
  >
    if assembly.kind is :support {
      if is_failed_support(assembly, workshop.criteria) {
        <p>
          "The modules come off whole, but the support counts as failed until it passes a test."
        </p>
      } else {
        <p>"The modules come off whole, and the bare support can be used again."</p>
      }
      <fieldset>
        <legend>"Also break open"</legend>
        <div class="row">
          for module in @inside {
            <label class="token">
              <input
                type="checkbox"
                aria-label="Break open {module}"
                checked={@ticked.has(module)}
                on.change={
                  if checked { _ = @ticked.add(module) } else { _ = @ticked.swap_remove(module) }
                }
              />
              <GradeMark grade={workshop.register.grade(module)}/>
              {module}
            </label>
          }
        </div>
      </fieldset>
    } else if assembly.parent() is some(support) {
      <p>"The module comes off {support} and is broken open. That can't be undone."</p>
    } else {
      <p>"The module is broken open. That can't be undone."</p>
    }
    <div class="fields">
      <div class="bin reusable">
        <h3><Icon name={icons.recycle}/>"Back to stock ({@outcome.reusable.size})"</h3>
        <Pieces serials={@outcome.reusable}/>
      </div>
      <div class="bin lost">
        <h3><Icon name={icons.droplet}/>"Lost with the glue ({@outcome.lost.size})"</h3>
        <Pieces serials={@outcome.lost}/>
      </div>
    </div>
    <VoidsTests assemblies={@voided}/>
  </JobDialog>
}

view Pieces(serials: [Text]) {
  if serials.is_empty() { <p class="muted">"Nothing"</p> }
  <ul>
    for serial in serials {
      part = workshop.register.parts.get(serial) else continue
      grade = workshop.register.grade(serial)
      <li>
        <GradeMark grade={grade}/>
        <strong>" {serial} "</strong>
        <small class="muted">
          {part.kind.noun}
          if not part.kind.is_glued and not grade.is_pass() { ", unusable until it passes" }
        </small>
      </li>
    }
  </ul>
}

pub view ScrapDialog(serial: Str, premises: [Premise], on.close) {
  <JobDialog
    title="Scrap {serial}"
    accept="Scrap it"
    jobs={[:scrap(serial)]}
    premises={premises}
    is_destructive={true}
    on.close={on.close()}
  >
    <p>"It leaves the stock for good. Its tests and history stay in the register."</p>
  </JobDialog>
}

pub view DeleteDialog(serial: Str, premises: [Premise], on.close) {
  <JobDialog
    title="Delete the record of {serial}"
    accept="Delete it"
    jobs={[:delete(serial)]}
    premises={premises}
    is_destructive={true}
    on.close={on.close()}
    on.done={router.replace("/parts")}
  >
    <p>
      "This is for a part that was registered by mistake. Its serial becomes free, and only the log remembers it."
    </p>
  </JobDialog>
}
