// The gestures that are under way. Each finger has its own, so one can hold a board while another
// flicks an arm.
import ./bench
import ./rules/arrange
import ./rules/gesture { Gesture }
import ./rules/handles { Handle }
import ./rules/layout { Point }
import ./rules/pieces { Piece }

// The keys are the pointers' ids.
var gestures = Map<Int, Gesture>()

pub live landings = @gestures.values().filter_map(it => it.landing(bench.world.rig))

// How far a piece has been carried, by its own label or on a board.
pub fn carried_by(piece: Piece) -> Point? {
  for _, held in @gestures {
    if held.doing is :carrying(carrier) and arrange.carries(bench.world.rig, carrier, piece) {
      return held.travel()
    }
  }

  none
}

fn point_of(event: PointerEvent) -> Point {
  bench.layout.frame.point_under(Point { x: event.x, y: event.y }, event.width, event.height)
}

pub fn press(event: PointerEvent) {
  if event.button != 0 { return }
  cancel(event.id)
  at = point_of(event)
  handle = handles.handle_at(bench.layout, at) else return bench.select(none)
  if @gestures.any((_, other) => other.handle.piece() == handle.piece()) { return }
  if handle is :label(piece) { bench.select(piece) }
  slack = tap_slack(event)
  bench.change(rig => @gestures[event.id] = Gesture.begin(edit rig, handle, at, slack))
}

// A finger wobbles more than a mouse, however small the picture is drawn.
fn tap_slack(event: PointerEvent) -> F64 {
  pixels = if event.touch { 8.0 } else { 4.0 }
  pixels * bench.layout.frame.pixel_size(event.width, event.height)
}

pub fn move(event: PointerEvent) {
  var held = copy @gestures.get(event.id) else return
  to = point_of(event)
  bench.change(rig => held.move(edit rig, to))
  if held.needs_time() { bench.resume() }
  @gestures[event.id] = held
}

pub fn lift(id: Int) {
  held = @gestures.swap_remove(id) else return
  bench.rearrange(rig => held.finish(edit rig))
  if held.doing is :pressing and held.handle is :arm(_) { bench.resume() }
}

pub fn cancel(id: Int) {
  held = @gestures.swap_remove(id) else return
  bench.rearrange(rig => held.cancel(edit rig))
}

pub fn cancel_all() {
  for id in @gestures.keys() { cancel(id) }
}

// A tap that comes from a key or a button.
pub fn tap(handle: Handle) {
  if handle is :label(piece) { bench.select(piece) }
  bench.rearrange(rig => gesture.tap(edit rig, handle))
  if handle is :arm(_) { bench.resume() }
}

// A button that's let go in another window is never reported.
task let_go_on_leaving {
  loop {
    await Window.wait_for(["blur"])
    cancel_all()
  }
}
