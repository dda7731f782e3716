// A module from above: four sensors, the readout board glued across them, and the power board
// bolted at one side.
import ../rules/grading { own_grade }
import ../rules/kinds { Kind, power_slot, readout_slot }
import ../workshop
import ./disc { shortened }

data Frame { x: Int, y: Int, width: Int, height: Int }

table frame_of(slot: Size) -> Frame {
  0    => Frame { x: 8, y: 8, width: 118, height: 108 }
  1    => Frame { x: 130, y: 8, width: 118, height: 108 }
  2    => Frame { x: 8, y: 120, width: 118, height: 108 }
  3    => Frame { x: 130, y: 120, width: 118, height: 108 }
  4    => Frame { x: 22, y: 98, width: 212, height: 40 }
  else => Frame { x: 258, y: 62, width: 66, height: 112 }
}

// If one part is `marked`, the others are faded.
pub view ModuleDrawing(slots: [Text?], marked: Str? = none) {
  <svg class="module" viewBox="0 0 332 236" role="img" aria-label="Drawing of the module">
    <rect class="plate" width="332" height="236" rx="10"/>
    for slot, occupant in slots key slot {
      frame = frame_of(slot)
      <g
        class="piece"
        class.missing={occupant is none}
        class.faded={marked is some(serial) and occupant != serial}
        data-grade={occupant.map(it => workshop.register.grade(it))}
        transform="translate({frame.x} {frame.y})"
      >
        <rect class="body" width={frame.width} height={frame.height} rx="4"/>
        if occupant is not none { <Details slot={slot}/> }
        <g transform="translate({frame.width / 2} {frame.height / 2})">
          <Caption slot={slot} occupant={occupant}/>
        </g>
      </g>
    }
    if slots[readout_slot..].all(board => board is not none) {
      <path class="wires" d="M229 110h34M229 118h34M229 126h34"/>
    }
  </svg>
}

view Caption(slot: Size, occupant: Text?) {
  if occupant is some(serial) and workshop.register.parts.get(serial) is some(part) {
    <text class="serial" y="-2">
      {shortened(serial, if slot == power_slot { 7 } else { 12 })}
    </text>
    <text y="12">
      " {own_grade(part, workshop.criteria).label}"
      if part.volts() is some(volts) { " · {volts} V" }
    </text>
  } else {
    <text y="3">{Kind.module.slot_name(slot)}</text>
  }
}

// A readout board's chips, a power board's bolts, or a sensor's guard ring.
view Details(slot: Size) {
  if slot == readout_slot {
    for x in [10, 34, 160, 184] {
      <rect class="detail" x={x} y="11" width="18" height="18" rx="2"/>
    }
  } else if slot == power_slot {
    for x in [11, 55] {
      for y in [11, 101] { <circle class="detail" cx={x} cy={y} r="4"/> }
    }
  } else {
    <rect class="guard" x="6" y="6" width="106" height="96" rx="2"/>
  }
}
