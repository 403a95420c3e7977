import widgets/toasts
import widgets/tooltips
import ./bench
import ./editing
import ./rules/experiments { Experiment }
import ./sound/playback { Speaker }
import ./sound/web_speaker { WebSpeaker }
import ./views/camp_list { CampList }
import ./views/inspector { Inspector }
import ./views/stage { Stage }
import ./views/tick_roll { TickRoll }
import ./views/toolbar { Toolbar }

with Speaker = WebSpeaker {}

// Only the function that's proved to play one tick for each kick may use the speaker.
claim never uses Speaker.play except [playback.run_aloud]

view Page() {
  <main class="dark" on.pointerup={Speaker.wake()} on.keydown={Speaker.wake()}>
    <header>
      <h1>"Metronomes on a Board"</h1>
      <div class="experiments" role="group" aria-label="Experiments">
        for experiment in Experiment.all {
          <button
            class="ghost small"
            aria-pressed={bench.experiment == experiment}
            on.click={editing.set_up(experiment)}
          >
            {experiment.title}
          </button>
        }
      </div>
    </header>
    <section class="room">
      <p class="hint">{bench.experiment.hint()}</p>
      <Stage/>
    </section>
    <Toolbar/>
    <div class="panels">
      <Inspector/>
      <TickRoll/>
      <CampList/>
    </div>
    <toasts.ToastList/>
    <tooltips.Tooltips/>
  </main>
}
