// The mouse and the fingers that the page tests use, and the places where they put them.
import test_tabs { BrowserTab, css }

// A point of a control, in pixels from its top left corner, or else a point of the picture.
pub data Aim { x: F64, y: F64, control: Text? = none }

pub fn at(x: F64, y: F64) -> Aim { Aim { x, y } }

pub fn Aim.moved(self, right: F64 = 0.0, down: F64 = 0.0) -> Aim {
  Aim { ..self, x: @x + right, y: @y + down }
}

fn Aim.target(self) -> Text { @control else css("#stage") }

// These are in the first experiment, where metronome 3 stands in the middle of the picture, on a
// board whose top is at y = -64. Its neighbors are 122 to each side.
pub const arm_2 = at(-122.0, -200.0)
pub const arm_3 = at(0.0, -200.0)
pub const number_3 = at(0.0, -88.0)
pub const number_5 = at(244.0, -88.0)
pub const letter_a = at(-305.0, -52.0)
pub const plank = at(150.0, -50.0)
pub const left_of_plank = at(-150.0, -50.0)
pub const hold_button = at(0.0, -20.0)
pub const beside_the_board = at(380.0, -30.0)
pub const wall = at(370.0, -200.0)

pub fn on_button(label: Str) -> Aim { Aim { x: 20.0, y: 15.0, control: label } }

// A point this many pixels from the Weight slider's slow end.
pub fn on_slider(x: F64) -> Aim { Aim { x, y: 8.0, control: "Weight" } }

pub type Pointer = mouse | finger(Int)

pub const mouse = Pointer.mouse
pub const finger = Pointer.finger(1)
pub const second_finger = Pointer.finger(2)

pub fn Pointer.press(self, tab: BrowserTab, aim: Aim) {
  match self {
    :mouse => {
      tab.point_at(aim.target(), aim.x, aim.y)
      tab.pointer_down()
    }
    :finger(number) => tab.finger_down(aim.target(), aim.x, aim.y, finger: number)
  }
}

pub fn Pointer.move(self, tab: BrowserTab, aim: Aim) {
  match self {
    :mouse => tab.point_at(aim.target(), aim.x, aim.y)
    :finger(number) => tab.finger_move(aim.target(), aim.x, aim.y, finger: number)
  }
}

pub fn Pointer.lift(self, tab: BrowserTab) {
  match self {
    :mouse => tab.pointer_up()
    :finger(number) => tab.finger_up(finger: number)
  }
}

pub fn Pointer.tap(self, tab: BrowserTab, aim: Aim) {
  @press(tab, aim)
  @lift(tab)
}

// Presses at one place and moves to another, without letting go.
pub fn Pointer.drag(self, tab: BrowserTab, from: Aim, to: Aim) {
  @press(tab, from)
  @move(tab, to)
}

pub fn Pointer.drag_and_drop(self, tab: BrowserTab, from: Aim, to: Aim) {
  @drag(tab, from, to)
  @lift(tab)
}

// Presses, and then makes a move that goes nowhere, as a pointer that's kept still can.
pub fn Pointer.rest_on(self, tab: BrowserTab, aim: Aim) { @drag(tab, aim, aim) }
