// Who is keeping time with whom, in words and on a dial.
import ../bench
import ../rules/camps { plain_paint }
import ../rules/pieces { Number }
import ../rules/readings

pub view CampList() {
  live loners = readings.loners(bench.world)
  live found = readings.camps(bench.world)

  <section class="panel" aria-label="Camps">
    <header><h2 aria-live="polite">{readings.headline(bench.world)}</h2></header>
    <div class="both">
      <Dial/>
      <ul>
        for camp in @found {
          <li style.border-color={camp.color.paint}>
            {listed(camp.members)}
            <small>"{camp.color.label}, {camp.tempo.to_fixed(0)} a minute"</small>
          </li>
        }
        if not @loners.is_empty() { <li>{listed(@loners)}<small>"In no camp"</small></li> }
        if @found.is_empty() {
          <li class="explanation">
            "Metronomes share a color once they've kept time for eight swings."
          </li>
        }
      </ul>
    </div>
  </section>
}

// Each arm is a dot on a ring of its own, so arms in step make a spoke.
view Dial() {
  live leads = readings.leads(bench.world)
  live spacing = 40.0 / F64(max(@leads.size, 4))

  <figure>
    <svg viewBox="-60 -60 120 120" role="img" aria-label="How far ahead or behind each arm is">
      <circle class="rim" r="59"/>
      <path class="rim" d="M 0 -59 V 59 M -59 0 H 59"/>
      for ring, lead in @leads {
        radius = 52.0 - F64(ring) * @spacing
        paint = bench.world.camps.color_of(lead.number)?.paint else plain_paint
        <g id="lead-{lead.number}" transform="rotate({lead.ahead.to_degrees().to_fixed(1)})">
          <path stroke={paint} opacity="0.25" d="M 0 0 V {-radius}"/>
          <circle fill={paint} cy={-radius} r="4"/>
        </g>
      }
    </svg>
    <figcaption>"↶ behind · ahead ↷"</figcaption>
  </figure>
}

fn listed(numbers: [Number]) -> Text { numbers.map(number => "{number}").join(", ") }
