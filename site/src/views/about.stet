import widgets/dialog
import widgets/shortcuts
import ../commands

pub view About(on.close) {
  <dialog.Dialog class="about" aria-label="About this page" on.close={on.close()}>
    <h2>"Why do they fall into step?"</h2>
    <p>
      "Each tick is the clockwork giving an arm a small kick. As the arm swings one way, its case "
      "pushes the other, and the board rolls a little. That sways every other arm on the board, "
      "hurrying the late ones and holding back the early ones."
    </p>
    <p>
      "Nothing else connects them. Hold a board, and nothing gets through it. A rolling board also "
      "shortens each swing, so a camp ticks a little faster than its weights are set."
    </p>
    <p>
      "Two metronomes share a color once they've ticked within 40 ms of each other, swinging the "
      "same way, for eight swings. Strangers can manage that by luck, but they drift apart again "
      "unless they're set exactly alike."
    </p>
    <p>
      <b>"Knock"</b>
      " jolts the boards to the right, to see whether the march survives. It climbs each stack as far "
      "as a board that's held, and the table itself doesn't budge."
    </p>
    <h2>"Timing a trial"</h2>
    <p>
      <b>"Run trial"</b>
      " puts everything at rest, and lets each arm go at a moment that's fixed by the Start number. "
      "The same table and start always go the same way, so change one thing and run it again. They're "
      "in step once all have shared a color for five seconds, and they have 120 seconds to do it."
    </p>
    <p>
      <b>"In step by luck"</b>
      " means that they kept time, but can't all feel each other, so it was chance. Only unclamped "
      "boards join metronomes, and the table joins nothing. Such a time has no bar in the notebook."
    </p>
    <p>
      "If you disturb an arm or a board, or change the table, the trial is interrupted. You can "
      "still pause it or change the speed. The notebook keeps the last twenty results, and marks the "
      "weights, clamps and start that differ from the row below. "
      <b>"Run again"</b>
      " brings a row's table back."
    </p>
    <div class="wide-only"><shortcuts.Sheet class="keys" commands={commands.all}/></div>
    <p class="wide-only">"Tab to an arm or a board, and keep ← or → down to pull it aside."</p>
    <button class="primary" on.click={on.close()}>"Back to the table"</button>
  </dialog.Dialog>
}
