// The first screen, which shows how far the build has got.
import ../rules/grades { Grade }
import ../rules/planning { Outlook }
import ../workshop
import ./agenda { Attention, ReadyToMount }
import ./disc { Disc }
import ./geometry { supports_per_disc }
import ./labels { GradeMark }
import ./layout { Layout }

view Overview() at "/" in Layout {
  live supports = planning.supports(workshop.register)
  live finished = planning.finished_count(workshop.register)
  live total = workshop.plan.outlooks.sum(outlook => outlook.total())

  <title>"Detector Module Build Register"</title>
  <div class="overview">
    <div class="stack">
      <hgroup>
        <h1>"Detector"</h1>
        <p>
          if @total == 0 {
            "There are no supports yet."
          } else {
            "{@finished} of {@total} positions have a suitable module."
          }
        </p>
      </hgroup>
      if @supports.is_empty() { <Disc supports={[]}/> }
      for number, group in @supports.chunks(supports_per_disc).list() key number {
        <Disc supports={group}/>
      }
      <Legend/>
    </div>
    <div class="stack">
      if @supports.is_empty() { <FirstSteps/> }
      <Attention/>
      if not @supports.is_empty() {
        <ReadyToMount/>
        <Rings/>
      }
    </div>
  </div>
}

view FirstSteps() {
  <div class="card stack">
    <h2>"How a build goes"</h2>
    <ol>
      <li>"Register your supports. Each is a wedge of this disc, with six positions."</li>
      <li>"Register and test sensors, readout boards and power boards."</li>
      <li>"At the bench, glue four matched sensors and their boards into a module."</li>
      <li>"Test the module, and mount it where this page suggests."</li>
    </ol>
    <a class="button primary" href="/parts">"Register parts"</a>
  </div>
}

view Legend() {
  <p class="legend">
    for grade in Grade.all.reversed() {
      <span>
        <GradeMark grade={grade}/>
        if grade.is_pass() { "Grade {grade.label}" } else { {grade.label} }
      </span>
    }
    <span><i class="too-low"></i>"Too low for its ring"</span>
  </p>
}

view Rings() {
  <div class="card stack">
    <h2>"Rings"</h2>
    for outlook in workshop.plan.outlooks { <RingProgress outlook={outlook}/> }
  </div>
}

view RingProgress(outlook: Outlook) {
  <div class="ring" data-grade={outlook.ring.needs}>
    <strong>"{outlook.ring.label}, needs {outlook.ring.needs.label}"</strong>
    <small class="muted">
      "{outlook.mounted} mounted · {outlook.built} built · {outlook.matched} matched · {outlook.short} short"
    </small>
    <div class="bar" aria-hidden="true">
      <i class="filled" style.flex-grow={outlook.mounted}></i>
      <i class="built" style.flex-grow={outlook.built}></i>
      <i class="matched" style.flex-grow={outlook.matched}></i>
      <i style.flex-grow={outlook.short}></i>
    </div>
  </div>
}
