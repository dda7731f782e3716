// The sets of parts that could be glued into modules now.
import icons { Icon }
import extra/data_table/pagination { Pagination }
import ../rules/grading { own_grade }
import ../rules/kinds { Kind }
import ../rules/planning { Kit }
import ../rules/wording
import ../settings
import ../workshop
import ./build_dialog { BuildDialog }
import ./labels { PartLink }
import ./layout { Layout }
import ./voltage_plot { VoltagePlot }

const most_untested_shown = 10
const kits_per_page = 12

view Bench() at "/bench" in Layout {
  var building: List<Text?>? = none
  var pointed_at: Kit? = none

  <title>"Bench · Build Register"</title>
  <header>
    <hgroup>
      <h1>"Bench"</h1>
      <p>
        "Sensors are matched in fours by voltage, and the best grades are saved for the inner ring."
      </p>
    </hgroup>
    <button on.click={@building = List.filled(Kind.module.slot_count(), none)}>
      <Icon name={icons.hand}/>"Pick by hand"
    </button>
  </header>
  <Matching marked={workshop.plan.kits.find_where(kit => @pointed_at == kit)}/>
  <Untested/>
  <Holds/>
  <Shortages/>
  <Kits on.build={@building = value.slots()} on.point={@pointed_at = value}/>
  if @building is some(slots) {
    <BuildDialog key="build" suggested={slots} on.close={@building = none}/>
  }
}

view Matching(marked: Int?) {
  live sensors = planning.usable_sensors(workshop.register)

  <div class="card stack">
    <label class="tolerance">
      <span>"Match sensors within " <strong>"{settings.tolerance} V"</strong></span>
      <input
        type="range"
        aria-label="Voltage limit"
        min="0"
        max="50"
        value={settings.tolerance}
        on.input={settings.set_tolerance(value)}
      />
    </label>
    if not @sensors.is_empty() {
      <VoltagePlot sensors={@sensors} kits={workshop.plan.kits} marked={marked}/>
      <small class="muted">
        "Each mark is a usable sensor, in its grade's color. A solid one is in a set below, and a hollow one is held for a module or waiting for partners."
      </small>
    }
  </div>
}

view Kits(on.build: Kit, on.point: Kit?) {
  var chosen_page = 1
  live page_count = workshop.plan.kits.size.ceil_div(kits_per_page)
  live page = min(@chosen_page, @page_count)

  if workshop.plan.kits.is_empty() {
    <p class="empty">"There's no set to suggest. Test more sensors, or widen the voltage limit."</p>
  }
  <div class="kits" tabindex="-1">
    for index, kit in workshop.plan.kits
        if index / kits_per_page + 1 == @page
        key kit.sensors[0].serial {
      <KitCard
        number={index + 1}
        kit={kit}
        on.build={on.build(kit)}
        on.pointerenter={on.point(kit)}
        on.pointerleave={on.point(none)}
      />
    }
  </div>
  if @page_count > 1 {
    <Pagination page={@page} page_count={@page_count} on.change={@chosen_page = value}/>
  }
}

// Modules come first, since one that has just been built is the next thing to test.
view Untested() {
  live waiting = [Kind.module, :sensor, :readout, :power].flat_map(
    kind => planning.in_stock(workshop.register, kind)
      .filter(part => own_grade(part, workshop.criteria) == :pending)
  )

  if not @waiting.is_empty() {
    <div class="row untested">
      <span class="muted">"Waiting for a test:"</span>
      for part in @waiting[..min(@waiting.size, most_untested_shown)] {
        <PartLink serial={part.serial}/>
      }
      if @waiting.size > most_untested_shown { "and {@waiting.size - most_untested_shown} more" }
    </div>
  }
}

view Holds() {
  for hold in workshop.plan.holds {
    <div class="row hold">
      for serial in hold.parts { <PartLink serial={serial}/> " " }
      <span class="muted">
        if hold.parts.size == 1 { "is held for " } else { "are held for " }
      </span>
      <PartLink serial={hold.module}/>
    </div>
  }
}

view Shortages() {
  for outlook in workshop.plan.outlooks if outlook.short > 0 {
    <p class="status warning shortage">
      "The {outlook.ring.name} ring is {outlook.short.with_noun("set", "sets")} short, so grade {outlook.ring.needs.label} sensors are held for it."
    </p>
  }
}

view KitCard(number: Int, kit: Kit, on.build, ...div) {
  live grade = kit.grade(workshop.register)

  <div class="card kit" data-grade={@grade} ...>
    <hgroup>
      <h2>
        "Set {number} · " if kit.ring is some(ring) { "{ring.label} ring" } else { "Spare" }
      </h2>
      <p>"Grade {@grade.label} · {wording.voltage_range(kit.sensors.map(it => it.volts))}"</p>
    </hgroup>
    <ul>
      for sensor in kit.sensors {
        <li><PartLink serial={sensor.serial}/><span class="muted">" {sensor.volts} V"</span></li>
      }
      <Board kind={:readout} serial={kit.readout}/>
      <Board kind={:power} serial={kit.power}/>
    </ul>
    <button class.primary={number == 1} on.click={on.build()}>"Build set {number}"</button>
  </div>
}

view Board(kind: Kind, serial: Text?) {
  <li>
    if serial is some(found) {
      <PartLink serial={found}/><span class="muted">" {kind.name}"</span>
    } else {
      <span class="warning">"No {kind.noun} to spare"</span>
    }
  </li>
}
