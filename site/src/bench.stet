// The page's state: the world that's running, and the ways to change it.
import ./sound/playback { Frame, Speaker }
import ./sound/voices { Voice }
import ./rules/experiments { Experiment }
import ./rules/layout { Layout }
import ./rules/rig { Rig }
import ./rules/world { World }

pub var experiment = Experiment.gather
pub var world = World { rig: Experiment.gather.rig() }
pub var is_paused = false

pub live layout = Layout.of(@world.rig)

pub live is_at_rest =
  @world.rig.metronomes.all(it => it.arm.grip is none and not it.arm.is_swinging(it.tempo))

pub fn advance(frame: Frame, voice: Voice) { playback.run_aloud(edit @world, frame, voice) }

pub fn change(make_change: fn(edit Rig)) { make_change(edit @world.rig) }

pub fn resume() { @is_paused = false }
pub fn toggle_pause() { @is_paused = not @is_paused }

pub fn scatter() {
  Speaker.wake()
  resume()
  @world.scatter(Random.below(1_000_000_000))
}

pub fn stop_all() {
  for edit metronome in @world.rig.metronomes { metronome.arm.stop() }
}

pub fn set_up(experiment: Experiment) {
  @experiment = experiment
  @world = World { rig: experiment.rig() }
  scatter()
}
