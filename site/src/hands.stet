// The gestures that are under way. Each finger has its own, so one can hold a board while another
// flicks an arm.
import browser
import ./bench
import ./rules/arm { Side }
import ./rules/arrange
import ./rules/gesture { Gesture }
import ./rules/handles { Handle }
import ./rules/layout { Point }
import ./rules/pieces { Piece }
import ./sound/playback { Speaker }

// Each arrow key counts as one more finger, under an id that no pointer has.
table key_id(side: Side) -> Int {
  :left  => -2
  :right => -3
}

fn is_key(id: Int) -> Bool { Side.all.any(side => key_id(side) == id) }

// A key's drag is enough for an arm's usual swing, or to roll a board from one end to the other.
const key_height = 134.0
const key_travel = 45.0

// `pixel` is where on the screen it went down, and `pixel_size` is the picture's scale at the time.
data Finger { gesture: Gesture, pixel: Point, pixel_size: F64 }

// The keys are the pointers' ids, in the order in which they went down.
var fingers = Map<Int, Finger>()

// The browser drags the Weight slider, so this only notes which pointers are on it.
var on_slider = Set<Int>()

// The arrow keys that went down on a piece. Their repeats do nothing, even once the hold has ended.
var taken_keys = Set<Side>()

pub live are_on_keys = @fingers.keys().any(is_key)
pub live are_on_slider = not @on_slider.is_empty()
pub live are_busy = not @fingers.is_empty() or @are_on_slider
pub live landings = @fingers.values().filter_map(it => it.gesture.landing(bench.world.rig))

// How far a piece has been carried, by its own label or on a board.
pub fn carried_by(piece: Piece) -> Point? {
  for _, finger in @fingers {
    held = finger.gesture
    if held.doing is :carrying(carrier) and arrange.carries(bench.world.rig, carrier, piece) {
      return held.travel()
    }
  }

  none
}

fn point_of(event: PointerEvent) -> Point {
  bench.layout.frame.point_under(Point { x: event.x, y: event.y }, event.width, event.height)
}

fn Finger.is_holding_board(self) -> Bool { @gesture.handle is :plank(_) }

// Changing the arrangement rescales the picture, which mustn't count as a finger's move. But what's
// already being pulled or carried follows the finger to its new place in the picture.
fn Finger.point_of(self, event: PointerEvent) -> Point {
  if @gesture.doing is :pulling(_) | :carrying(_) { return point_of(event) }
  Point {
    x: @gesture.start.x + (event.client_x - @pixel.x) * @pixel_size,
    y: @gesture.start.y + (event.client_y - @pixel.y) * @pixel_size,
  }
}

// Any number of fingers can hold a board, but none can pull or carry a piece that another is on.
fn is_taken(handle: Handle) -> Bool {
  if handle is :plank(_) | :clamp(_) { return false }
  @fingers.any((_, other) => other.gesture.handle.piece() == handle.piece())
}

fn first_finger_on(handle: Handle) -> Int? {
  @fingers.keys().first_where(id => @fingers.get(id)?.gesture.handle == handle)
}

fn begin(handle: Handle, at: Point, slack: F64) -> Gesture {
  // A gesture can set arms ticking long before it ends.
  claim before Gesture.begin(_, _, _, _) { Speaker.wake called }

  Speaker.wake()
  bench.change(rig => Gesture.begin(edit rig, handle, at, slack))
}

pub fn press(event: PointerEvent) {
  if event.button != 0 { return }
  cancel(event.id)
  at = point_of(event)
  handle = handles.handle_at(bench.layout, at) else return bench.select(none)
  if is_taken(handle) { return }
  if handle is :label(piece) { bench.select(piece) }
  pixel = Point { x: event.client_x, y: event.client_y }
  pixel_size = bench.layout.frame.pixel_size(event.width, event.height)

  // A finger wobbles more than a mouse, however small the picture is drawn.
  slack = pixel_size * (if event.touch { 8.0 } else { 4.0 })
  @fingers[event.id] = Finger { gesture: begin(handle, at, slack), pixel, pixel_size }
}

pub fn move(event: PointerEvent) {
  var finger = copy @fingers.get(event.id) else return

  // Only the first finger on a board rolls it. The next takes over from wherever it has got to.
  if finger.is_holding_board() and first_finger_on(finger.gesture.handle) != event.id {
    finger.pixel = Point { x: event.client_x, y: event.client_y }
  }

  to = finger.point_of(event)
  bench.change(rig => finger.gesture.move(edit rig, to))
  if finger.gesture.needs_time() { bench.resume() }
  @fingers[event.id] = finger
}

// Returns the gesture that this ends, which is none if another still holds the same board or arm.
fn take_off(id: Int) -> Gesture? {
  held = copy @fingers.get(id)?.gesture else return none
  @fingers.retain((other, _) => other != id)
  if held.doing is :sliding(_, _) { bench.settle() }
  if held.handle is :plank(_) | :arm(_) and first_finger_on(held.handle) is not none { return none }
  held
}

pub fn lift(id: Int) {
  held = take_off(id) else return
  bench.rearrange(rig => held.finish(edit rig))
  if held.doing is :pressing and held.handle is :arm(_) { bench.resume() }
}

pub fn cancel(id: Int) {
  held = take_off(id) else return
  bench.rearrange(rig => held.cancel(edit rig))
}

pub fn cancel_all() {
  for id in @fingers.keys() { cancel(id) }
  @on_slider.clear()
  bench.settle()
}

pub fn press_slider(event: PointerEvent) {
  if event.button == 0 { _ = @on_slider.add(event.id) }
}

// The whole page reports this, since the slider may have gone by the time that the pointer lifts.
pub fn leave_slider(id: Int) { _ = @on_slider.swap_remove(id) }

// Makes a change that may take pieces away. That ends each drag, but a finger goes on holding its
// board, and a key its board or arm, for as long as that's there.
pub fn interrupt(make_change: fn()) {
  for id, finger in copy @fingers {
    if not finger.is_holding_board() and not is_key(id) { cancel(id) }
  }

  make_change()
  remaining = arrange.all_pieces(bench.world.rig)
  @fingers.retain((_, finger) => remaining.has(finger.gesture.handle.piece()))
}

// A tap that comes from a key or a button.
pub fn tap(handle: Handle) {
  if handle is :label(piece) { bench.select(piece) }
  bench.rearrange(rig => gesture.tap(edit rig, handle))
  if handle is :arm(_) { bench.resume() }
}

table arrow_side(key: Str) -> Side? {
  "ArrowLeft"  => :left
  "ArrowRight" => :right
  else         => none
}

// An arrow key drags a metronome's arm, or a board, to its side for as long as the key is down.
pub fn press_key(piece: Piece, event: KeyEvent) {
  side = arrow_side(event.key) else return
  if event.alt or event.ctrl or event.meta { return }
  event.prevent_default()
  if event.repeat { return }
  _ = @taken_keys.add(side)
  handle: Handle = match piece {
    :metronome(number) => :arm(number)
    :board(letter) => :plank(letter)
  }

  if first_finger_on(handle) is some(id) and not is_key(id) { return }
  foot = bench.layout.stand(piece)?.foot else return
  at = Point { x: foot.x, y: foot.y - key_height }
  var held = begin(handle, at, 0.0)
  bench.change(rig => held.move(edit rig, Point { x: at.x + side.sign * key_travel, y: at.y }))
  @fingers[key_id(side)] = Finger { gesture: held, pixel: at, pixel_size: 1.0 }
  bench.resume()
}

fn lift_key(side: Side) {
  _ = @taken_keys.swap_remove(side)
  cancel(key_id(side))

  // If both keys were on one piece, the other now has it.
  for id, finger in copy @fingers {
    var held = copy finger.gesture
    if is_key(id) { bench.change(rig => held.move(edit rig, finger.gesture.at)) }
  }
}

fn hear_key_down(event: KeyboardEvent) {
  if event.key is "Tab" | "Escape" | "?" {
    for side in Side.all { cancel(key_id(side)) }
  }

  side = arrow_side(event.key) else return
  if not @taken_keys.has(side) { return }

  // A fresh press means that the key came up somewhere that the page couldn't hear it.
  if event.repeat { event.prevent_default() } else { lift_key(side) }
}

// The focus can go anywhere while a key is down, even into the help, so the window hears it first.
task follow_keys {
  window.on_keydown(event => hear_key_down(event), capture: true)
  window.on_keyup(event => if arrow_side(event.key) is some(side) { lift_key(side) }, capture: true)

  // The page can't hear a key come up while one of the browser's own menus is open.
  window.on_contextmenu(event => if @are_on_keys { event.prevent_default() })
  await sleep(forever)
}

// A button that's let go in another window is never reported.
task let_go_on_leaving {
  loop {
    await Window.wait_for(["blur"])
    cancel_all()
  }
}
