// A scrolling record of the ticks, with a row for each metronome. Ticks in step make a column.
import ../bench
import ../rules/camps { Color, plain_paint }
import ../rules/pieces { Number }
import ../rules/world { marks_kept_ms }

pub view TickRoll() {
  live rows = bench.layout.numbers()

  <section class="panel" aria-label="Ticks">
    <header><h2>"Every tick"</h2><small class="muted">"Those in step line up"</small></header>
    if bench.world.marks.is_empty() {
      <p class="waiting">
        if @rows.is_empty() {
          "Add a metronome, and its ticks will show here."
        } else {
          "Start them, or flick an arm, and turn your sound on."
        }
      </p>
    } else {
      <div class="roll">
        <ol aria-hidden="true">
          for number in @rows { <li>"{number}"</li> }
        </ol>
        // One unit is a millisecond across, and a tenth of a row down.
        <svg
          viewBox="{-marks_kept_ms} 0 {marks_kept_ms + 30} {@rows.size * 10}"
          preserveAspectRatio="none"
          role="img"
          aria-label="The last few seconds of ticks"
        >
          for row in 0..@rows.size {
            <path class="rule" d="M 0 {row * 10 + 5} H {-marks_kept_ms}"/>
          }
          <path class="marks unmatched" stroke={plain_paint} d={strokes(@rows, none)}/>
          for color in Color.all {
            <path class="marks" stroke={color.paint} d={strokes(@rows, color)}/>
          }
        </svg>
      </div>
    }
  </section>
}

// A kick to the right is a tall stroke, and one to the left is a short one.
fn strokes(rows: [Number], color: Color?) -> Text {
  var path = ""
  for mark in bench.world.marks {
    if mark.color != color { continue }
    row = rows.find(mark.tick.number) else continue
    reach = if mark.tick.side == :right { 4 } else { 2 }
    path.add("M{mark.tick.at - bench.world.now()} {row * 10 + 5 - reach}v{2 * reach}")
  }

  path
}
