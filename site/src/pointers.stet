// Turns what the mouse and the fingers do in the picture into gestures.
import ./bench
import ./hands { Holder }
import ./rules/gesture { Gesture }
import ./rules/handles { Handle }
import ./rules/layout { Point }

// `pixel` is where on the screen a pointer went down, and `pixel_size` is the picture's scale then.
data Anchor { pixel: Point, pixel_size: F64 }

// These go by the pointers' ids.
var anchors = Map<Int, Anchor>()

pub fn press(event: PointerEvent) {
  if event.button != 0 { return }
  cancel(event.id)
  at = point_under(event)
  handle = handles.handle_at(bench.layout, at) else return bench.select(none)
  if not can_press(handle) { return }
  if handle is :label(piece) { bench.select(piece) }
  pixel_size = bench.layout.frame.pixel_size(event.width, event.height)
  @anchors[event.id] = Anchor { pixel: pixel_of(event), pixel_size }

  // A finger wobbles more than a mouse, however small the picture is drawn.
  slack = pixel_size * (if event.touch { 8.0 } else { 4.0 })
  hands.begin(:pointer(event.id), handle, at, slack)
}

// Any number of pointers can hold a board, but none can pull or carry a piece that another is on.
fn can_press(handle: Handle) -> Bool {
  handle is :plank(_) | :clamp(_) or hands.gestures.all(it => it.handle.piece() != handle.piece())
}

pub fn move(event: PointerEvent) {
  holder = Holder.pointer(event.id)
  held = hands.gesture_of(holder) else return
  var anchor = copy @anchors.get(event.id) else panic("a pointer's gesture has no anchor")

  // Only the first holder of a board rolls it. The next takes over from wherever it has got to.
  if held.handle is :plank(_) and hands.first_on(held.handle) != holder {
    anchor.pixel = pixel_of(event)
    @anchors[event.id] = anchor
  }

  hands.move(holder, destination(held, anchor, event))
}

pub fn lift(id: Int) {
  hands.lift(:pointer(id))
  _ = @anchors.swap_remove(id)
}

pub fn cancel(id: Int) {
  hands.cancel(:pointer(id))
  _ = @anchors.swap_remove(id)
}

// Changing the arrangement rescales the picture, which mustn't count as a pointer's move. But
// what's already being pulled or carried follows the pointer to its new place in the picture.
fn destination(held: Gesture, anchor: Anchor, event: PointerEvent) -> Point {
  if held.doing is :pulling(_) | :carrying(_) { return point_under(event) }
  Point {
    x: held.start.x + (event.client_x - anchor.pixel.x) * anchor.pixel_size,
    y: held.start.y + (event.client_y - anchor.pixel.y) * anchor.pixel_size,
  }
}

fn point_under(event: PointerEvent) -> Point {
  bench.layout.frame.point_under(Point { x: event.x, y: event.y }, event.width, event.height)
}

fn pixel_of(event: PointerEvent) -> Point { Point { x: event.client_x, y: event.client_y } }
