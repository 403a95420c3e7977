import icons { Icon }
import ./bench
import ./rules/experiments { Experiment }
import ./views/stage { Stage }

view Page() {
  <main class="dark">
    <header>
      <h1>"Metronomes on a Board"</h1>
      <div class="experiments" role="group" aria-label="Experiments">
        for experiment in Experiment.all {
          <button
            class="ghost small"
            aria-pressed={bench.experiment == experiment}
            on.click={bench.set_up(experiment)}
          >
            {experiment.title}
          </button>
        }
      </div>
    </header>
    <section class="room">
      <p class="hint">{bench.experiment.hint()}</p>
      <Stage/>
    </section>
    <div class="toolbar">
      <button class="primary" on.click={bench.scatter()}>
        if bench.is_at_rest {
          <Icon name={icons.play}/>"Start them"
        } else {
          <Icon name={icons.shuffle}/>"Scatter"
        }
      </button>
      <button on.click={bench.stop_all()}><Icon name={icons.square}/>"Stop all"</button>
    </div>
  </main>
}
