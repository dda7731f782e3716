// One part's screen, with where it is, what's in it, its tests and its history.
import icons { Icon }
import ../rules/impact
import ../rules/parts { Part }
import ../rules/wording
import ../workshop
import ./disc { SupportDrawing }
import ./failure { Failure }
import ./labels { PartLink, entry_text, stamp_text }
import ./layout { Layout }
import ./part_tests { Tests }
import ./module_drawing { ModuleDrawing }
import ./part_dialogs { Intent, PartDialog, Step }
import ./slots { Slots }

view PartScreen(serial: Text) at "/parts/{serial}" in Layout {
  var intent: Intent? = none

  <title>"{serial} · Build Register"</title>
  if workshop.register.parts.get(serial) is some(part) {
    <Heading part={part} on.intend={@intent = value}/>
    for cause in impact.causes(workshop.register, serial) {
      <Failure part={cause} on.intend={@intent = value}/>
    }
    if part.kind.is_assembly() and not part.is_gone() {
      <Assembly part={part} on.intend={@intent = value}/>
    }
    <div class="columns">
      <section>
        <Tests part={part}/>
      </section>
      <section>
        <History serial={serial}/>
      </section>
      if not part.kind.is_assembly()
          and part.parent() is some(parent)
          and workshop.register.parts.get(parent) is some(module) {
        <section>
          <h2>"Its place in {parent}"</h2>
          <ModuleDrawing slots={module.slots} marked={serial}/>
        </section>
      }
    </div>
  } else {
    <h1>"{serial} isn't in the register"</h1>
  }
  if @intent is some(intent) { <PartDialog intent={intent} on.close={@intent = none}/> }
}

view Heading(part: Part, on.intend: Intent) {
  live grade = workshop.register.grade(part.serial)

  <header>
    <div class="title">
      <span class="emblem" data-grade={if not part.is_gone() { @grade }} aria-hidden="true">
        if part.is_gone() { "–" } else { {@grade.symbol} }
      </span>
      <hgroup>
        <h1>"{part.kind.label} {part.serial}"</h1>
        <p class="verdict">{wording.verdict(workshop.register, part)}</p>
      </hgroup>
    </div>
    if not part.is_gone() {
      <Buttons part={part} on.step={on.intend(Intent(part.serial, value))}/>
    }
  </header>
  <Facts part={part}/>
}

view Buttons(part: Part, on.step: Step) {
  <div class="row">
    if part.slots.any(it => it is not none) {
      <button on.click={on.step(:dismantle)}><Icon name={icons.hammer}/>"Dismantle"</button>
    } else if part.place is :stock {
      <button class="ghost" on.click={on.step(:delete)}>"Delete"</button>
      <button class="ghost" on.click={on.step(:scrap)}>"Scrap"</button>
    }
    <button class="primary" on.click={on.step(:test)}>
      <Icon name={icons.activity}/>"Record a test"
    </button>
  </div>
}

view Facts(part: Part) {
  live around = workshop.register.assemblies_around(part.serial)
  live voltages =
    workshop.register.voltages([part.serial] + workshop.register.parts_in(part.serial))

  <dl class="facts">
    <div><dt>"Where"</dt><dd>{wording.place(workshop.register, part)}</dd></div>
    if not @around.is_empty() {
      <div>
        <dt>"Part of"</dt>
        <dd class="row">
          for assembly in @around { <PartLink serial={assembly}/> }
        </dd>
      </div>
    }
    if not @voltages.is_empty() {
      <div><dt>"Operating voltage"</dt><dd>{wording.voltage_range(@voltages)}</dd></div>
    }
    if not part.batch.is_empty() { <div><dt>"Batch"</dt><dd>{part.batch}</dd></div> }
  </dl>
}

view Assembly(part: Part, on.intend: Intent) {
  <div class="card assembly">
    if part.kind is :support {
      <SupportDrawing support={part}/>
    } else {
      <ModuleDrawing slots={part.slots}/>
    }
    <Slots assembly={part} on.intend={on.intend(value)}/>
  </div>
}

view History(serial: Str) {
  <h2>"History"</h2>
  <ol class="history">
    for i, entry in workshop.book.history(serial) key i {
      <li><p>{entry_text(entry)}</p><small class="muted">{stamp_text(entry.stamp)}</small></li>
    }
  </ol>
}
