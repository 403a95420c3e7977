// A world, with the trial that's being run on it. The world can only be changed from here, so
// nothing can disturb a trial and leave it running.
import ./rules/arm { step_ms }
import ./rules/rig { Rig, after, cause }
import ./rules/trial { Outcome, Start, Trial, released, tenth_ms }
import ./rules/world { World, kicks_during }
import ./sound/playback { Frame, Speaker }
import ./sound/voices { Voice }

pub type Progress = not_begun | running(Trial) | interrupted | finished(Outcome)

// A trial's result, with the rig and the start that it began with.
pub data Finding { rig: Rig, start: Start, outcome: Outcome }

pub type Lab { pub readonly world: World, pub readonly progress: Progress }

pub fn Lab.new(take rig: Rig) -> Lab { Lab { world: World { rig }, progress: :not_begun } }

pub fn Lab.begin_trial(edit self, start: Start) {
  @progress = :running(Trial(@world.rig, start))
  @world = World { rig: released(@world.rig, start) }
}

// Runs a frame, in parts that end where a trial has to be judged. Returns its result, if that came.
pub fn Lab.advance(edit self, frame: Frame, voice: Voice) -> Finding? {
  var rest = frame, finding: Finding? = none
  loop {
    :running(judged) = @progress else break
    steps = (tenth_ms - @world.now() % tenth_ms) / step_ms
    if steps > rest.steps { break }
    playback.run_aloud(edit @world, rest.first(steps), voice)
    rest.steps -= steps

    var trial = judged
    if trial.judge(edit @world.camps) is some(outcome) {
      finding = Finding { rig: trial.rig, start: trial.start, outcome }
      @progress = :finished(outcome)
    } else {
      @progress = :running(trial)
    }
  }

  playback.run_aloud(edit @world, rest, voice)
  finding
}

// Ends a running trial, whatever the change turns out to be.
pub fn Lab.disturb(edit self, make_change: fn(edit World)) {
  if @progress is :running(_) { @progress = :interrupted }
  make_change(edit @world)
}

// Ends a running trial, unless the rig is left just as it was, as it is by a tap on a label.
pub fn Lab.touch<T>(edit self, make_change: fn(edit Rig) -> T) -> T {
  var rig = @world.rig
  answer = make_change(edit rig)
  if rig != @world.rig { @disturb(world => world.rig = rig) }
  answer
}

pub fn Lab.forget_the_missing(edit self) { @world.forget_the_missing() }
