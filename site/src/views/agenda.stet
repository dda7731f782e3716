// The lists of what needs attention and what's ready to mount.
import icons { Icon }
import ../rules/findings
import ../rules/kinds { Kind }
import ../rules/logbook { Job }
import ../rules/planning { Placement }
import ../rules/premises { same_parts }
import ../settings
import ../workshop
import ./consequences { Fate, VoidsTests }
import ./job_dialog { JobDialog }
import ./labels { GradeMark, PartLink }

pub view Attention() {
  live found = findings.all(workshop.register, settings.tolerance)

  <div class="card agenda">
    <h2>"Needs attention"</h2>
    if @found.is_empty() { <p class="status success">"No assembly needs attention."</p> }
    <ul>
      for finding in @found {
        <li>
          <a class="item finding" href="/parts/{finding.serial}">
            <GradeMark grade={workshop.register.grade(finding.serial)}/>
            <span class="words" class.danger={finding.severity == :failure}>
              <strong>" {finding.serial} "</strong>{finding.text}
            </span>
            <Icon name={icons.chevron_right}/>
          </a>
        </li>
      }
    </ul>
  </div>
}

pub view ReadyToMount() {
  var mounting: Placement? = none

  <div class="card agenda">
    <h2>"Ready to mount"</h2>
    if workshop.plan.placements.is_empty() and workshop.plan.kept.is_empty() {
      <p class="muted">
        "No tested module in stock suits an open position. " <a href="/bench">"Go to the bench"</a>
      </p>
    }
    <ul tabindex="-1">
      for placement in workshop.plan.placements {
        <li class="item placement">
          <PartLink serial={placement.module}/>
          <span class="words muted">" → {destination(placement)}"</span>
          <button
            class="small"
            aria-label="Mount {placement.module}"
            on.click={@mounting = placement}
          >
            " Mount"
          </button>
        </li>
      }
      for placement in workshop.plan.kept {
        <li class="item kept">
          <PartLink serial={placement.module}/>
          <span class="words muted">
            " is kept for {placement.position.support}, which has failed."
          </span>
        </li>
      }
    </ul>
  </div>
  if @mounting is some(placement) {
    <MountDialog key={placement.module} placement={placement} on.close={@mounting = none}/>
  }
}

fn destination(placement: Placement) -> Text {
  position = placement.position
  place = "{position.support}, {Kind.support.slot_name(position.slot).lower_ascii()}"
  if position.occupant is some(other) { "{place}, replacing {other}" } else { place }
}

view MountDialog(placement: Placement, on.close) {
  var premises = same_parts(workshop.book, [placement.module, placement.position.support])
  live position = placement.position
  live job: Job = if @position.occupant is some(other) {
    :replace(other, placement.module)
  } else {
    :fit(placement.module, @position.support, @position.slot)
  }

  live is_current = workshop.plan.placements.has(placement)

  <JobDialog
    title="Mount {placement.module}"
    accept="Bolt it on"
    jobs={if @is_current { [@job] } else { [] }}
    premises={@premises}
    on.close={on.close()}
  >
    <p>"It goes on {destination(placement)}."</p>
    if not @is_current {
      <p class="alert danger">"The register has changed, and this is no longer suggested."</p>
    }
    if @position.occupant is some(other) { <Fate serial={other}/> }
    <VoidsTests assemblies={[@position.support]}/>
  </JobDialog>
}
