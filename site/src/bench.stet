// The page's state: the world and its trial, the piece that's selected, and the steps to undo.
//
// A change to the table reaches Undo and the address once it's finished, by `finish_change`. Every
// change is finished as soon as it's made, except the slide of a weight. A slide is finished:
//
// - when its pointer or key is done with it, or is made to let go. hands.stet says so of a slide in
//   the picture, and weight_slider.stet of one on the slider.
// - before another change, an Undo or an experiment, so that each is a step of its own.
// - when the selection changes, since that takes the slider away before it can report its end.
import extra/undo { History }
import ./lab { Finding, Lab }
import ./rules/arrange
import ./rules/experiments { Experiment }
import ./rules/holds { keeps_holds }
import ./rules/layout { Layout }
import ./rules/notation
import ./rules/pieces { Piece }
import ./rules/rig { Rig }
import ./rules/trial { Start }
import ./rules/world { World }
import ./sharing
import ./sound/playback { Frame, Speaker }
import ./sound/voices { Voice }

// `generation` goes up when the whole table is replaced, and its numbers pass to other metronomes.
pub data Setup { experiment: Experiment, rig: Rig, generation: Int = 0 }

// This is the setup as the last finished change left it.
pub var settled = sharing.opening_setup()

pub var experiment = @settled.experiment
pub var selected: Piece? = none
pub var is_paused = false
var lab = Lab(@settled.rig)
var generation = 0
var history = History<Setup>.new(max_steps: 100)

pub live world = @lab.world
pub live progress = @lab.progress
pub live layout = Layout.of(@world.rig)
pub live can_undo = @history.can_undo()
pub live lit_experiment = if @experiment.describes(@settled.rig) { some(@experiment) } else { none }

pub live is_at_rest =
  @world.rig.metronomes.all(it => it.arm.grip is none and not it.arm.is_swinging(it.tempo))

pub fn advance(frame: Frame, voice: Voice) -> Finding? { @lab.advance(frame, voice) }

pub fn select(piece: Piece?) {
  if piece != @selected { finish_change() }
  @selected = piece
}

pub fn resume() { @is_paused = false }

pub fn toggle_pause() {
  claim keeps_holds(old @lab.world.rig, @lab.world.rig)

  @is_paused = not @is_paused
}

pub fn scatter() {
  Speaker.wake()
  resume()
  @lab.disturb(it => it.scatter(Random.below(1_000_000_000)))
}

// A knock that no board takes leaves a trial running.
pub fn knock() {
  claim Speaker.wake called

  Speaker.wake()
  resume()
  @lab.change_rig(rig => rig.knock())
}

pub fn begin_trial(start: Start) {
  Speaker.wake()
  resume()
  @lab.begin_trial(start)
}

pub fn stop_all() {
  claim keeps_holds(old @lab.world.rig, @lab.world.rig)

  resume()
  @lab.disturb(it => it.stop_all())
}

// Changes how pieces are moving or held, or slides a weight part of the way. It finishes nothing.
pub fn change<T>(make_change: fn(edit Rig) -> T) -> T { @lab.change_rig(make_change) }

// Makes a whole change. One that's no step for Undo, such as a flick, doesn't cut a slide in two.
pub fn rearrange(make_change: fn(edit Rig)) {
  var changed = copy @world.rig
  make_change(edit changed)
  is_step = is_undo_step(@world.rig, changed)
  if is_step { finish_change() }
  change(rig => rig = copy changed)
  if is_step { finish_change() }
}

// Makes a step for Undo of what has changed since the last one, if anything has.
pub fn finish_change() {
  if is_undo_step(@settled.rig, @world.rig) { @history.record(@settled) }
  settle()
}

// The notation has no names, so by itself it would miss a swap of two pieces that look alike.
fn is_undo_step(from: Rig, to: Rig) -> Bool {
  notation.write(from) != notation.write(to) or names_in_order(from) != names_in_order(to)
}

fn names_in_order(rig: Rig) -> List<Piece> { Layout.of(rig).stands.map(it => it.piece) }

// Takes the table as it stands for the settled one, and forgets the pieces that have left it.
fn settle() {
  @settled = Setup { experiment: @experiment, rig: @world.rig, generation: @generation }
  @lab.forget_the_missing()
  if @selected is some(piece) and arrange.place_of(@world.rig, piece) is none { @selected = none }
}

// Replaces the table. Its one caller, `sharing.step_to`, has finished any slide on the old one.
pub fn set_up(experiment: Experiment, rig: Rig) {
  @experiment = experiment
  @generation += 1
  @lab.disturb(it => it = World { rig })
  @selected = none
  finish_change()
  scatter()
}

// Starts over with a setup, as the page does when it loads.
pub fn open(setup: Setup) {
  // No swing, hold or tick is left over from the table that it replaces.
  claim identical(@lab.world.rig, setup.rig)
  claim @lab.world.camps.timing.heard.is_empty() and @lab.world.marks.is_empty()

  @experiment = setup.experiment
  @lab.disturb(it => it = World { rig: setup.rig })
  @selected = none
  @history.clear()
  resume()
  settle()
}

pub fn undo() {
  finish_change()
  if not @history.undo(edit @settled) { return }
  @experiment = @settled.experiment
  @lab.disturb(it => it.restore(@settled.rig))
  if @generation != @settled.generation {
    @generation = @settled.generation
    @lab.disturb(it => it = World { rig: it.rig })
    scatter()
  }

  settle()
}
