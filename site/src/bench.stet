// The page's state: the world and its trial, the piece that's selected, and the steps to undo.
import extra/undo
import ./lab { Finding, Lab }
import ./rules/arrange
import ./rules/experiments { Experiment }
import ./rules/holds { keeps_holds }
import ./rules/layout { Layout }
import ./rules/notation
import ./rules/pieces { Piece }
import ./rules/rig { Rig }
import ./rules/trial { Start }
import ./rules/world { World }
import ./sharing
import ./sound/playback { Frame, Speaker }
import ./sound/voices { Voice }

// `generation` goes up when the whole table is replaced, and its numbers pass to other metronomes.
pub data Setup { experiment: Experiment, rig: Rig, generation: Int = 0 }

// This is the setup as the last finished change left it.
pub var settled = sharing.opening_setup()

pub var experiment = @settled.experiment
pub var selected: Piece? = none
pub var is_paused = false
var lab = Lab(@settled.rig)
var generation = 0
var history = undo.History<Setup>.new(max_steps: 100)

pub live world = @lab.world
pub live progress = @lab.progress
pub live layout = Layout.of(@world.rig)
pub live can_undo = @history.can_undo()
pub live lit_experiment = if @experiment.describes(@settled.rig) { some(@experiment) } else { none }

pub live is_at_rest =
  @world.rig.metronomes.all(it => it.arm.grip is none and not it.arm.is_swinging(it.tempo))

pub fn advance(frame: Frame, voice: Voice) -> Finding? { @lab.advance(frame, voice) }

pub fn select(piece: Piece?) {
  // A slider that's taken away in the middle of a drag never reports its end.
  if piece != @selected { settle() }
  @selected = piece
}

pub fn resume() { @is_paused = false }

pub fn toggle_pause() {
  claim keeps_holds(old @lab.world.rig, @lab.world.rig)

  @is_paused = not @is_paused
}

pub fn scatter() {
  Speaker.wake()
  resume()
  @lab.disturb(it => it.scatter(Random.below(1_000_000_000)))
}

// A knock that no board takes leaves a trial running.
pub fn knock() {
  claim Speaker.wake called

  Speaker.wake()
  resume()
  @lab.touch(rig => rig.knock())
}

pub fn begin_trial(start: Start) {
  Speaker.wake()
  resume()
  @lab.begin_trial(start)
}

pub fn stop_all() {
  claim keeps_holds(old @lab.world.rig, @lab.world.rig)

  resume()
  @lab.disturb(it => it.stop_all())
}

// Makes part of a change, such as one move of a drag. `settle` finishes it, and so does any other
// change to the arrangement.
pub fn change<T>(make_change: fn(edit Rig) -> T) -> T { @lab.touch(make_change) }

// Makes a whole change. One that's no step for Undo, such as a flick, doesn't cut a slide in two.
pub fn rearrange(make_change: fn(edit Rig)) {
  var changed = copy @world.rig
  make_change(edit changed)
  is_step = arrangement(changed) != arrangement(@world.rig)
  if is_step { settle() }
  change(rig => rig = copy changed)
  if is_step { settle() }
}

// Makes a step for Undo, if the arrangement has changed since the last one.
pub fn settle() {
  if arrangement(@world.rig) != arrangement(@settled.rig) { @history.record(@settled) }
  tidy_up()
}

// The notation has no names, so by itself it would miss a swap of two pieces that look alike.
fn arrangement(rig: Rig) -> (Text, List<Piece>) {
  (notation.write(rig), Layout.of(rig).stands.map(it => it.piece))
}

fn tidy_up() {
  @settled = Setup { experiment: @experiment, rig: @world.rig, generation: @generation }
  @lab.forget_the_missing()
  if @selected is some(piece) and arrange.place_of(@world.rig, piece) is none { @selected = none }
}

pub fn set_up(experiment: Experiment, rig: Rig) {
  settle()
  @experiment = experiment
  @generation += 1
  @lab.disturb(it => it = World { rig })
  @selected = none
  settle()
  scatter()
}

// Starts over with a setup, as the page does when it loads.
pub fn open(setup: Setup) {
  // No swing, hold or tick is left over from the table that it replaces.
  claim identical(@lab.world.rig, setup.rig)
  claim @lab.world.camps.timing.heard.is_empty() and @lab.world.marks.is_empty()

  @experiment = setup.experiment
  @lab.disturb(it => it = World { rig: setup.rig })
  @selected = none
  @history.clear()
  resume()
  tidy_up()
}

pub fn go_back() {
  settle()
  if not @history.undo(edit @settled) { return }
  @experiment = @settled.experiment
  @lab.disturb(it => it.restore(@settled.rig))
  if @generation != @settled.generation {
    @generation = @settled.generation
    @lab.disturb(it => it = World { rig: it.rig })
    scatter()
  }

  tidy_up()
}
