import widgets/dialog
import widgets/shortcuts
import ../commands

pub view About(on.close) {
  <dialog.Dialog class="about" aria-label="About this page" on.close={on.close()}>
    <h2>"Why do they fall into step?"</h2>
    <p>
      "Each tick is the clockwork giving an arm a small kick. As the arm swings one way, its case "
      "pushes the other, and the board rolls a little. That sways every other arm on the board, "
      "hurrying the late ones and holding back the early ones."
    </p>
    <p>
      "Nothing else connects them. Hold a board, and nothing gets through it. A rolling board also "
      "shortens each swing, so a camp ticks a little faster than its weights are set."
    </p>
    <p>
      "Two metronomes share a color once they've ticked within 40 ms of each other, swinging the "
      "same way, for eight swings. Strangers can manage that by luck, but they drift apart again "
      "unless they're set exactly alike."
    </p>
    <shortcuts.Sheet class="wide-only" commands={commands.all}/>
    <p class="wide-only">"Tab to an arm or a board, and keep ← or → down to pull it aside."</p>
    <button class="primary" on.click={on.close()}>"Back to the table"</button>
  </dialog.Dialog>
}
