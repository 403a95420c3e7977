// The Start number, and the running of trials.
import widgets/toasts
import ./bench
import ./rules/trial { Start, last_start }
import ./sharing

pub var start = sharing.opening_start()

pub fn set_start(chosen: Start) { @start = chosen }

pub fn enter_start(text: Str) {
  if trial.read_start(text) is some(entered) {
    @start = entered
  } else {
    toasts.show("The start has to be a whole number from 1 to {last_start}.", kind: :warning)
  }
}

pub fn draw_start() {
  @start = trial.other_start(@start, Random.below(last_start - 1))
}

pub fn run() { bench.begin_trial(@start) }
