// The gestures that are under way. Each pointer and each arrow key has its own, so one can hold a
// board while another flicks an arm. pointers.stet and arrow_keys.stet turn events into calls here.
import ./bench
import ./rules/arm { Side }
import ./rules/arrange
import ./rules/gesture { Gesture }
import ./rules/handles { Handle }
import ./rules/layout { Point }
import ./rules/pieces { Piece }
import ./sound/playback { Speaker }
import ./weight_slider

pub type Holder = pointer(id: Int) | key(Side)

// Who is down on a piece, in the order in which they went down. A key stays here until it comes up,
// even with no gesture, because its repeats still mustn't work whatever has the focus.
var holders = Map<Holder, Gesture?>()

pub live gestures = @holders.values().filter_map(it => it)
pub live are_busy = not @gestures.is_empty() or weight_slider.is_pressed
pub live landings = @gestures.filter_map(it => it.landing(bench.world.rig))

pub fn is_down(holder: Holder) -> Bool { @holders.has(holder) }

pub fn gesture_of(holder: Holder) -> Gesture? { try @holders.get(holder) }

pub fn first_on(handle: Handle) -> Holder? {
  @holders.keys().first_where(holder => gesture_of(holder)?.handle == handle)
}

// How far a piece has been carried, by its own label or on a board.
pub fn carried_by(piece: Piece) -> Point? {
  for held in @gestures {
    if held.doing is :carrying(carrier) and arrange.carries(bench.world.rig, carrier, piece) {
      return held.travel()
    }
  }

  none
}

// Notes that a key has gone down on a piece, whether or not it gets hold of it.
pub fn note_key(side: Side) { @holders[:key(side)] = none }

pub fn begin(holder: Holder, handle: Handle, at: Point, slack: F64) {
  // A gesture can set arms ticking long before it ends.
  claim before Gesture.begin(_, _, _, _) { Speaker.wake called }

  Speaker.wake()
  @holders[holder] = bench.change(rig => Gesture.begin(edit rig, handle, at, slack))
}

pub fn move(holder: Holder, to: Point) {
  var held = copy gesture_of(holder) else return
  bench.change(rig => held.move(edit rig, to))
  if held.needs_time() { bench.resume() }
  @holders[holder] = held
}

// Takes a piece back to where this holder has it, after another has had it somewhere else. A pause
// goes on.
pub fn take_over(holder: Holder) {
  var held = copy gesture_of(holder) else return
  to = copy held.at
  bench.change(rig => held.move(edit rig, to))
}

// The holder comes up, which completes its tap or sets down what it carries.
pub fn lift(holder: Holder) {
  ended = take_off(holder)
  forget(holder)
  held = ended else return
  bench.rearrange(rig => held.finish(edit rig))
  if held.doing is :pressing and held.handle is :arm(_) { bench.resume() }
}

// The holder's gesture is cut short, so it only lets go.
pub fn cancel(holder: Holder) {
  held = take_off(holder) else return
  bench.rearrange(rig => held.cancel(edit rig))
}

pub fn cancel_all() {
  for holder in @holders.keys() { cancel(holder) }
  weight_slider.let_go()
}

// Returns the gesture that this ends, which is none if another still holds the same board or arm.
fn take_off(holder: Holder) -> Gesture? {
  held = copy gesture_of(holder) else return none
  drop_gesture(holder)
  if held.doing is :sliding(_, _) { bench.finish_change() }
  if held.handle is :plank(_) | :arm(_) and first_on(held.handle) is not none { return none }
  held
}

fn drop_gesture(holder: Holder) {
  if holder is :key(_) { @holders[holder] = none } else { forget(holder) }
}

fn forget(holder: Holder) { @holders.retain((other, _) => other != holder) }

// Makes a change that may take pieces away. That ends each drag, but a pointer goes on holding its
// board, and a key its board or arm, for as long as that's there.
pub fn interrupt(make_change: fn()) {
  for holder in @holders.keys() {
    if holder is :pointer(_) and gesture_of(holder)?.handle is not some(:plank(_)) {
      cancel(holder)
    }
  }

  make_change()
  remaining = arrange.all_pieces(bench.world.rig)
  for holder in @holders.keys() {
    piece = gesture_of(holder)?.handle.piece() else continue
    if not remaining.has(piece) { drop_gesture(holder) }
  }
}

// A tap that comes from a key or a button.
pub fn tap(handle: Handle) {
  if handle is :label(piece) { bench.select(piece) }
  bench.rearrange(rig => gesture.tap(edit rig, handle))
  if handle is :arm(_) { bench.resume() }
}

// A button that's let go in another window is never reported.
task let_go_on_leaving {
  loop {
    await Window.wait_for(["blur"])
    cancel_all()
  }
}
