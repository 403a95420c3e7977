import icons { Icon }
import ../trials

pub view TrialControls() {
  <section class="trial" aria-label="Trial">
    <div class="row">
      <label>
        "Start"
        <input
          inputmode="numeric"
          autocomplete="off"
          value="{trials.start}"
          on.change={trials.enter_start(value)}
        />
      </label>
      <button
        class="ghost icon"
        aria-label="Draw a different start"
        data-tip="Draw a different start"
        on.click={trials.draw_start()}
      >
        <Icon name={icons.dices}/>
      </button>
    </div>
  </section>
}
