import icons { Icon }
import router
import widgets/toasts
import widgets/tooltips
import ./arrow_keys
import ./bench
import ./commands
import ./editing
import ./hands
import ./lab { Lab }
import ./rules/arm { Arm }
import ./rules/board { Board }
import ./rules/experiments { Experiment }
import ./rules/gesture { Gesture }
import ./rules/notation
import ./rules/notebook { Notebook }
import ./rules/rig { Rig }
import ./rules/timing { Timing }
import ./rules/world { World }
import ./sharing
import ./sound/playback { Speaker }
import ./sound/web_speaker { WebSpeaker }
import ./trials
import ./views/about { About }
import ./views/camp_list { CampList }
import ./views/inspector { Inspector }
import ./views/notebook_view { NotebookView }
import ./views/stage { Stage }
import ./views/tick_roll { TickRoll }
import ./views/toolbar { Toolbar }
import ./views/trial_controls { TrialControls }
import ./weight_slider

with Speaker = WebSpeaker {}

// Only the function that's proved to play one tick for each kick may use the speaker.
claim never uses Speaker.play except [playback.run_aloud]
claim never uses web_speaker.strike except [Speaker.play]

// Nor may anything else swing an arm, since its kicks would go unheard.
claim never uses Arm.stepped except [playback.run_aloud]

// Only the function that's proved to wake the speaker may begin a gesture.
claim never uses Gesture.begin except [hands.begin]

// The world that's heard is the one on the bench.
claim never uses playback.run_aloud except [bench.advance]

// No tick counts toward a color unless it's played.
claim never uses Timing.hear except [playback.run_aloud]

// An arm or a board is only let go when a gesture ends. A clamp only changes by its button or by
// Undo, or as a new table is built.
claim never uses Arm.let_go except [Gesture.cancel]
claim never uses Board.let_go except [Gesture.cancel]
claim never uses Board.clamp except [gesture.tap, World.restore, notation.read]

// A knock only comes by way of the table, so none can begin above a held board.
claim never uses Board.knock except [Rig.knock]

// An experiment only replaces a table by way of the function that leaves it for Back, and nothing
// else adds a step to the browser's history.
claim never uses bench.set_up except [sharing.step_to]
claim never uses router.step except [sharing.step_to]
claim never uses router.push

// Only a trial's beginning puts a board back in its middle, and only its result makes a row.
claim never uses Board.centered except [Lab.begin_trial]
claim never uses Lab.begin_trial except [trials.run, trials.run_again]
claim never uses Notebook.add except [trials.advance]

view Page() {
  <main
    class="dark"
    class.key-held={arrow_keys.are_holding}
    on.pointerup={
      Speaker.wake()
      weight_slider.forget_pointer(event.id)
    }
    on.pointercancel={weight_slider.forget_pointer(event.id)}
    on.keydown={
      Speaker.wake()
      commands.hear(event)
    }
  >
    <header>
      <h1>"Metronomes on a Board"</h1>
      <Experiments/>
      <button
        class="ghost icon"
        aria-label="How it works"
        data-tip="How it works"
        on.click={commands.explain(true)}
      >
        <Icon name={icons.info}/>
      </button>
    </header>
    <section class="room">
      <p class="hint">
        {bench.lit_experiment?.hint() else "Your own table. See who falls into step."}
      </p>
      <Stage/>
    </section>
    <Toolbar/>
    <TrialControls/>
    <div class="panels">
      <Inspector/>
      <TickRoll/>
      <CampList/>
    </div>
    <NotebookView/>
    if commands.is_explaining { <About on.close={commands.explain(false)}/> }
    <toasts.ToastList/>
    <tooltips.Tooltips/>
  </main>
}

view Experiments() {
  <div class="experiments" role="group" aria-label="Experiments">
    for experiment in Experiment.all {
      <button
        class="ghost small"
        aria-pressed={bench.lit_experiment == experiment}
        on.click={editing.set_up(experiment)}
      >
        {experiment.title}
      </button>
    }
  </div>
}
