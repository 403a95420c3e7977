// A world, with the trial that's being run on it. The world can only be changed from here, so
// nothing can disturb a trial and leave it running.
import ./rules/arm { step_ms }
import ./rules/holds { keeps_holds }
import ./rules/rig { Rig, after, cause }
import ./rules/trial { Outcome, Start, Trial, released, tenth_ms }
import ./rules/verdict { Verdict }
import ./rules/world { World, kicks_during, steps_add_up }
import ./sound/playback { Frame, Speaker }
import ./sound/voices { Voice }

pub type Progress = not_begun | running(Trial) | interrupted | finished(Finding)

// A trial's result, with the rig and the start that it began with.
pub data Finding { rig: Rig, start: Start, outcome: Outcome }

pub fn Finding.verdict(self) -> Verdict { Verdict.of(@outcome, @rig) }

pub type Lab { pub readonly world: World, pub readonly progress: Progress }
  claim if @progress is :running(trial) { is_on_course(@world, trial) }

// The rig is just what the trial's table and start lead to, with nothing else done to it, and the
// trial has been judged once for each tenth of a second on the table's clock. It isn't overdue.
spec fn is_on_course(world: World, trial: Trial) -> Bool {
  world.now() >= 0
    and world.now() % step_ms == 0
    and identical(world.rig, after(released(trial.rig, trial.start), world.now() / step_ms))
    and trial.tenths == world.now() / 100
    and world.now() < 120_000
}

pub fn Lab.new(take rig: Rig) -> Lab { Lab { world: World { rig }, progress: :not_begun } }

pub fn Lab.begin_trial(edit self, start: Start) {
  claim is_same_trial(@progress, old @world.rig, start)
  claim keeps_holds(old @world.rig, @world.rig)
  claim @world.now() == 0 and @world.camps.timing.heard.is_empty() and @world.marks.is_empty()

  @progress = :running(Trial(@world.rig, start))
  @world = World { rig: released(@world.rig, start) }
}

// Runs a frame, in parts that end where a trial has to be judged. Returns its result, if that came.
pub fn Lab.advance(edit self, frame: Frame, voice: Voice) -> Finding? {
  // However the frame is cut up, it keeps what `run_aloud` promises.
  claim Speaker.play.calls.map(call => cause(call.args.tick))
    == kicks_during(old @world.rig, old @world.now(), frame.steps)
  claim identical(@world.rig, after(old @world.rig, frame.steps))
  claim @world.now() == old @world.now() + frame.steps * step_ms
  claim @world.camps.timing.heard
    == old @world.camps.timing.heard + Speaker.play.calls.map(call => call.args.tick)

  claim if @progress is :running(trial) { is_same_trial(old @progress, trial.rig, trial.start) }

  // Only a trial that was still running has a result, and it has just one.
  claim if result is some(found) {
    is_same_trial(old @progress, found.rig, found.start) and @progress is :finished(_)
  }

  var rest = frame, finding: Finding? = none
  loop {
    // The parts so far keep the frame's promises, and a trial that's still running is on course.
    invariant rest.steps <= frame.steps
    invariant identical(@world.rig, after(old @world.rig, frame.steps - rest.steps))
    invariant @world.now() == old @world.now() + (frame.steps - rest.steps) * step_ms
    invariant Speaker.play.calls.map(call => cause(call.args.tick))
      == kicks_during(old @world.rig, old @world.now(), frame.steps - rest.steps)
    invariant @world.camps.timing.heard
      == old @world.camps.timing.heard + Speaker.play.calls.map(call => call.args.tick)
    invariant if @progress is :running(trial) {
      finding is none
        and is_on_course(@world, trial)
        and is_same_trial(old @progress, trial.rig, trial.start)
    }

    invariant if finding is some(found) {
      is_same_trial(old @progress, found.rig, found.start) and @progress is :finished(_)
    }

    :running(judged) = @progress else break
    steps = (tenth_ms - @world.now() % tenth_ms) / step_ms
    if steps > rest.steps { break }
    proof steps_add_up(old @world.rig, old @world.now(), frame.steps - rest.steps, steps)
    proof steps_add_up(released(judged.rig, judged.start), 0, @world.now() / step_ms, steps)
    playback.run_aloud(edit @world, rest.first(steps), voice)
    rest.steps -= steps

    var trial = judged
    if trial.judge(edit @world.camps) is some(outcome) {
      ended = Finding { rig: trial.rig, start: trial.start, outcome }
      finding = ended
      @progress = :finished(ended)
    } else {
      @progress = :running(trial)
    }
  }

  proof steps_add_up(old @world.rig, old @world.now(), frame.steps - rest.steps, rest.steps)
  if @progress is :running(trial) {
    proof steps_add_up(released(trial.rig, trial.start), 0, @world.now() / step_ms, rest.steps)
  }

  playback.run_aloud(edit @world, rest, voice)
  finding
}

spec fn is_same_trial(progress: Progress, rig: Rig, start: Start) -> Bool {
  progress is :running(trial) and identical(trial.rig, rig) and trial.start == start
}

// Ends a running trial, whatever the change turns out to be.
pub fn Lab.disturb(edit self, make_change: fn(edit World)) {
  if @progress is :running(_) { @progress = :interrupted }
  make_change(edit @world)
}

// Ends a running trial, unless the rig is left just as it was, as it is by a tap on a label.
pub fn Lab.change_rig<T>(edit self, make_change: fn(edit Rig) -> T) -> T {
  var rig = @world.rig
  answer = make_change(edit rig)
  if rig != @world.rig { @disturb(world => world.rig = rig) }
  answer
}

pub fn Lab.forget_the_missing(edit self) { @world.forget_the_missing() }
