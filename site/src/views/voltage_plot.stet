// The usable sensors, piled up along an axis of voltage. Each has the number of the set that it's
// in.
import ../rules/matching { Sensor }
import ../rules/planning { Kit }

const most_piles = 40
const most_height = 240.0  // In pixels. Taller piles are squeezed into bars.
const dot_height = 24.0

data Pile { key from: Int, has_label: Bool, sensors: List<Sensor> }

// Each pile is a round number of volts wide, and every fifth one has a label.
fn piles_of(sensors: [Sensor]) -> List<Pile> {
  voltages = sensors.map(sensor => Int(sensor.volts))
  (some(low), some(high)) = (voltages.min(), voltages.max()) else return []
  width = [1, 2, 4, 5, 10, 20, 50, 100].first_where(it => (high - low) / it < most_piles) else 250
  var piles = List<Pile>()
  for step in low / width / 5 * 5..=high / width {
    here = sensors.filter(sensor => sensor.volts / width == step)
    piles.push(Pile {
      from: step * width,
      has_label: step % 5 == 0,
      sensors: here.sorted_by(it => it.grade.rank),
    })
  }

  piles
}

// If a set is `marked`, by its position in `kits`, the others are faded.
pub view VoltagePlot(sensors: [Sensor], kits: [Kit], marked: Int?) {
  live piles = piles_of(sensors)
  live room = most_height / F64(@piles.map(pile => pile.sensors.size).max() else 1)

  <div class="plot" class.squeezed={@room < dot_height} style.--room="{@room}px">
    for pile in @piles {
      <div class="pile">
        <small class="tick">
          if pile.has_label { "{pile.from} V" }
        </small>
        for sensor in pile.sensors {
          set = kits.find_where(kit => kit.sensors.has(sensor))
          tip = "{sensor.serial}: grade {sensor.grade.label}, {sensor.volts} V"
          <a
            class="dot"
            class.unmatched={set is none}
            class.faded={marked is not none and marked != set}
            href="/parts/{sensor.serial}"
            tabindex="-1"
            data-grade={sensor.grade}
            data-tip={tip}
            aria-label={tip}
          >
            if set is some(index) { "{index + 1}" }
          </a>
        }
      </div>
    }
  </div>
}
