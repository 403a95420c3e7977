import icons { Icon }
import ../bench
import ../rules/trial
import ../trials
import ./touch_buttons { TrialButton }
import ./verdict_view { VerdictView }

pub view TrialControls() {
  <section class="trial" aria-label="Trial">
    <div class="row">
      <TrialButton class="run" on.press={trials.run()}>
        <Icon name={icons.timer}/>"Run trial"
      </TrialButton>
      <label>
        "Start"
        <input
          inputmode="numeric"
          autocomplete="off"
          value="{trials.start}"
          on.change={trials.enter_start(value)}
        />
      </label>
      <button
        class="ghost icon"
        aria-label="Draw a different start"
        data-tip="Draw a different start"
        on.click={trials.draw_start()}
      >
        <Icon name={icons.dices}/>
      </button>
    </div>
    <TrialClock/>
  </section>
}

// A screen reader is told how a trial ends, and not every tenth of it.
view TrialClock() {
  <div class="clock">
    if bench.progress is :running(it) { <b role="timer">{trial.seconds(it.tenths)}</b> }
    <span role="status">
      match bench.progress {
        :not_begun => <small>"No trial yet"</small>
        :running(_) => {}
        :interrupted => <b>"Interrupted"</b>
        :finished(finding) => <VerdictView verdict={finding.verdict()}/>
      }
    </span>
  </div>
}
