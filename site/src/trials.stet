// The Start number, the running of trials, and the notebook of their results.
import page
import storage
import widgets/toasts
import ./bench
import ./hands
import ./lab { Finding }
import ./rules/notation
import ./rules/notebook { Entry, Notebook }
import ./rules/rig { Rig }
import ./rules/trial { Start, last_start }
import ./sharing
import ./sound/playback { Frame }
import ./sound/voices { Voice }

const busy_message = "A trial can't begin while you're holding or dragging anything."

pub var start = sharing.opening_start()

live saved = storage.slot("notebook", Notebook(), shows_notice: false)
pub live notebook = @saved.value
pub live longest_time = @notebook.longest_time()
pub live is_notebook_unsaved = @saved.has_failed

pub fn set_start(chosen: Start) { @start = chosen }

pub fn enter_start(text: Str) {
  if trial.read_start(text) is some(entered) {
    @start = entered
  } else {
    toasts.show("The start has to be a whole number from 1 to {last_start}.", kind: :warning)
  }
}

pub fn draw_start() {
  @start = trial.other_start(@start, Random.below(last_start - 1))
}

pub fn run() {
  if check_ready(bench.world.rig) { bench.begin_trial(@start) }
}

pub fn run_again(entry: Entry) {
  rig = entry.rig()
  if not check_ready(rig) { return }
  sharing.step_to(entry.experiment, rig, entry.start)
  bench.begin_trial(@start)

  // On a narrow screen, the notebook is far below the picture.
  Window.scroll_into_view("stage")
}

// Whether a trial of this rig can begin. If it can't, the page says why.
fn check_ready(rig: Rig) -> Bool {
  if refuse_if_busy() { return false }
  if rig.metronomes.size >= 2 { return true }
  toasts.show("A trial needs at least two metronomes.", kind: :warning)
  false
}

// Whether something is being held, in which case the page says that no trial can begin.
pub fn refuse_if_busy() -> Bool {
  if hands.are_busy { toasts.show(busy_message, kind: :warning) }
  hands.are_busy
}

// Runs a frame, and writes down the result of a trial that it finishes.
pub fn advance(frame: Frame, voice: Voice) {
  Finding { rig, start: began_with, outcome } = bench.advance(frame, voice) else return
  record(Entry {
    id: page.uuid(),
    arrangement: notation.write(rig),
    experiment: bench.experiment,
    start: began_with,
    outcome,
  })
}

fn record(entry: Entry) { @saved.change(it => it.add(entry)) }

pub fn delete(id: Str) { @saved.change(it => it.delete(id)) }
