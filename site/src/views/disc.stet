// The detector as the beam sees it, with each module in the color of its grade.
import ../rules/kinds { ring_of }
import ../rules/parts { Part }
import ../rules/wording
import ../workshop
import ./geometry { Sector, supports_per_disc }

pub view Disc(supports: [Part]) {
  <svg class="disc" viewBox="-252 -252 504 504" role="group" aria-label="Map of the supports">
    <circle class="beam-pipe" r="30"/>
    <text class="beam" y="3">"BEAM"</text>
    for index in 0..supports_per_disc {
      if supports.get(index) is some(support) {
        <Wedge support={support} index={index}/>
      } else {
        <path
          class="vacant"
          d={Sector { ..geometry.rim(index), near: geometry.cell(index, 0).near }.path()}
        />
      }
    }
  </svg>
}

pub view SupportDrawing(support: Part) {
  <svg
    class="wedge"
    viewBox="-110 -254 220 216"
    role="group"
    aria-label="Drawing of {support.serial}"
  >
    <Wedge support={support} index={0}/>
  </svg>
}

// Each link is inside a <g>, which makes it SVG's <a> and not HTML's.
view Wedge(support: Part, index: Int) {
  live rim = geometry.rim(index)
  live grade = workshop.register.grade(support.serial)
  live tip = "{support.serial}: {wording.grade(@grade)}"

  for slot, occupant in support.slots key slot {
    if occupant is some(module) {
      <ModuleCell module={module} slot={slot} sector={geometry.cell(index, slot)}/>
    } else {
      <EmptyCell support={support} slot={slot} sector={geometry.cell(index, slot)}/>
    }
  }
  <g>
    <a
      class="rim"
      href="/parts/{support.serial}"
      data-grade={@grade}
      aria-label={@tip}
      data-tip={@tip}
    >
      (x, y) = @rim.middle()
      <path d={@rim.path()}/>
      <text transform="translate({x} {y}) rotate({@rim.slant()})" y="3.5">
        "{shortened(support.serial, 16)} · {@grade.label}"
      </text>
    </a>
  </g>
}

view ModuleCell(module: Str, slot: Size, sector: Sector) {
  live grade = workshop.register.grade(module)
  live needs = ring_of(slot).needs
  live is_too_low = @grade.is_pass() and not @grade.meets(@needs)
  live tip =
    "{module}: {wording.grade(@grade)}{if @is_too_low { ", but needs {@needs.label}" } else { "" }}"

  <g>
    <a
      class="cell"
      class.too-low={@is_too_low}
      href="/parts/{module}"
      data-grade={@grade}
      aria-label={@tip}
      data-tip={@tip}
    >
      (x, y) = sector.middle()
      <path d={sector.path()}/>
      <text class="letter" x={x} y={y}>{@grade.symbol}</text>
      <text x={x} y={y + 13.0}>{shortened(module, 7)}</text>
    </a>
  </g>
}

view EmptyCell(support: Part, slot: Size, sector: Sector) {
  live tip = "{support.serial}, {support.kind.slot_name(slot).lower_ascii()}: empty"

  <g>
    <a class="cell open" href="/parts/{support.serial}" aria-label={@tip} data-tip={@tip}>
      (x, y) = sector.middle()
      <path d={sector.path()}/>
      <text x={x} y={y + 3.0}>"needs {ring_of(slot).needs.label}"</text>
    </a>
  </g>
}

// A long serial is known by its end.
pub fn shortened(serial: Str, room: Size) -> Text {
  if serial.size <= room {
    serial
  } else {
    "…{serial.bytes[serial.size - room + 1..].utf8_lossy()}"
  }
}
