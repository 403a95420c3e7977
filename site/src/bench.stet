// The page's state: the world that's running, and the loop that keeps it going.
import ./rules/arm { step_ms }
import ./rules/experiments { Experiment }
import ./rules/layout { Layout }
import ./rules/world { World }

// A hidden tab gets no frames, so a longer gap than this is a pause, and isn't caught up on.
const longest_frame_ms = 100.0

pub var experiment = Experiment.gather
pub var world = World { rig: Experiment.gather.rig() }

pub live layout = Layout.of(@world.rig)

pub live is_at_rest =
  @world.rig.metronomes.all(it => it.arm.grip is none and not it.arm.is_swinging(it.tempo))

task run {
  var last_frame = await Window.next_frame(), owed_ms = 0.0
  loop {
    frame = await Window.next_frame()
    owed_ms += min(frame - last_frame, longest_frame_ms)
    last_frame = frame
    steps = (owed_ms / F64(step_ms)).floor().to_int_clamped(0, 1000)
    owed_ms -= F64(steps * step_ms)
    _ = @world.advance(steps)
  }
}

pub fn scatter() { @world.scatter(Random.below(1_000_000_000)) }

pub fn stop_all() {
  for edit metronome in @world.rig.metronomes { metronome.arm.stop() }
}

pub fn set_up(experiment: Experiment) {
  @experiment = experiment
  @world = World { rig: experiment.rig() }
  scatter()
}
