// An arrow key drags a metronome's arm, or a board, to its side for as long as the key is down.
import browser
import ./bench
import ./hands
import ./rules/arm { Side }
import ./rules/handles { Handle }
import ./rules/layout { Point }
import ./rules/pieces { Piece }

// A key's drag is enough for an arm's usual swing, or to roll a board from one end to the other.
const drag_height = 134.0
const drag_length = 45.0

pub live are_holding = Side.all.any(side => hands.gesture_of(:key(side)) is not none)

table side_of(key: Str) -> Side? {
  "ArrowLeft"  => :left
  "ArrowRight" => :right
  else         => none
}

// Hears a key go down while one of this piece's buttons has the focus.
pub fn press(piece: Piece, event: KeyEvent) {
  side = side_of(event.key) else return
  if event.alt or event.ctrl or event.meta { return }
  event.prevent_default()
  if event.repeat { return }
  hands.note_key(side)
  handle: Handle = match piece {
    :metronome(number) => :arm(number)
    :board(letter) => :plank(letter)
  }

  if hands.first_on(handle) is some(:pointer(_)) { return }
  foot = bench.layout.stand(piece)?.foot else return
  at = Point { x: foot.x, y: foot.y - drag_height }
  hands.begin(:key(side), handle, at, 0.0)
  hands.move(:key(side), Point { x: at.x + side.sign * drag_length, y: at.y })
}

fn lift(side: Side) {
  hands.lift(:key(side))

  // If both keys were on one piece, the other now has it.
  for other in Side.all { hands.take_over(:key(other)) }
}

fn hear_key_down(event: KeyboardEvent) {
  if event.key is "Tab" | "Escape" | "?" {
    for side in Side.all { hands.cancel(:key(side)) }
  }

  side = side_of(event.key) else return
  if not hands.is_down(:key(side)) { return }

  // A fresh press means that the key came up somewhere that the page couldn't hear it.
  if event.repeat { event.prevent_default() } else { lift(side) }
}

// The focus can go anywhere while a key is down, even into the help, so the window hears it first.
task follow_keys {
  window.on_keydown(event => hear_key_down(event), capture: true)
  window.on_keyup(event => if side_of(event.key) is some(side) { lift(side) }, capture: true)

  // The page can't hear a key come up while one of the browser's own menus is open.
  window.on_contextmenu(event => if @are_holding { event.prevent_default() })
  await sleep(forever)
}
