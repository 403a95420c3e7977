// What one finger, or the mouse, does to the rig between going down and coming up.
import ./arrange
import ./handles { Handle }
import ./holds { keeps_holds, keeps_other_holds }
import ./landing { Landing }
import ./layout { Layout, Point, lean_scale, pivot_height, roll_scale, tempo_at, weight_height }
import ./pieces { Letter, Number, Piece }
import ./rig { Rig }

pub type Doing =
  | pressing
  | pulling(Number)
  | sliding(Number, from: F64)
  | rolling(Letter, from: F64)
  | carrying(Piece)

// A press that strays no further than `slack` is a tap.
pub data Gesture { handle: Handle, start: Point, at: Point, slack: F64, doing: Doing = :pressing }

pub fn Gesture.begin(edit rig: Rig, handle: Handle, at: Point, slack: F64) -> Gesture {
  claim keeps_holds(old rig, rig)
  claim if handle is :plank(letter) and rig.board(letter) is some(board) { board.hand is not none }

  if handle is :plank(letter) and edit rig.board(letter) is some(board) { board.grab() }
  Gesture { handle, start: at, at, slack }
}

pub fn Gesture.travel(self) -> Point { Point { x: @at.x - @start.x, y: @at.y - @start.y } }

fn Gesture.has_strayed(self) -> Bool { @travel().x.hypot(@travel().y) > @slack }

pub fn Gesture.move(edit self, edit rig: Rig, to: Point) {
  claim keeps_holds(old rig, rig)

  @at = to
  travel = @travel()
  if @doing is :pressing and @has_strayed() { @doing = @intent(rig) else :pressing }
  match @doing {
    :pressing => {}
    :carrying(piece) => arrange.set_lifted(edit rig, piece, true)
    :pulling(number) => pull(edit rig, number, to)
    :sliding(number, from) => if edit rig.metronome(number) is some(it) {
      it.tempo = tempo_at(from - travel.y)
    }
    :rolling(letter, from) => if edit rig.board(letter) is some(it) {
      it.roll_to(from + travel.x / roll_scale)
    }
  }
}

// A drag on an arm is settled by the way that it sets out: sideways pulls it, and up or down slides
// its weight.
fn Gesture.intent(self, rig: Rig) -> Doing? {
  match @handle {
    :arm(number) if @travel().x.abs() > @travel().y.abs() => :pulling(number)
    :arm(number) => {
      // The slack doesn't count as part of the slide, or the weight would begin with a jump.
      taken_up = @travel().y.clamp(-@slack, @slack)
      :sliding(number, weight_height((try rig.metronome(number)).tempo) + taken_up)
    }
    :plank(letter) => :rolling(letter, (try rig.board(letter)).motion.position)
    :label(piece) => :carrying(piece)
    :clamp(_) => none
  }
}

fn pull(edit rig: Rig, number: Number, to: Point) {
  foot = Layout.of(rig).stand(:metronome(number))?.foot else return
  lean = (to.x - foot.x).atan2(foot.y - pivot_height - to.y)
  if edit rig.metronome(number) is some(it) { it.arm.hold(lean / lean_scale) }
}

pub fn Gesture.landing(self, rig: Rig) -> Landing? {
  :carrying(piece) = @doing else return none
  landing.find(rig, piece, @at.x, @travel().y)
}

pub fn Gesture.finish(self, edit rig: Rig) {
  claim keeps_other_holds(old rig, rig, @handle)
  claim if @handle is :plank(letter) { rig.board(letter)?.hand is none }

  @cancel(edit rig)
  if @landing(rig) is some(it) { arrange.move(edit rig, @handle.piece(), it.spot) }
  if @doing is :pressing and not @has_strayed() { tap(edit rig, @handle) }
}

// Lets go, and does nothing more.
pub fn Gesture.cancel(self, edit rig: Rig) {
  claim if @handle is :plank(letter) {
    keeps_other_holds(old rig, rig, @handle) and rig.board(letter)?.hand is none
  } else {
    keeps_holds(old rig, rig)
  }

  if @handle is :plank(letter) and edit rig.board(letter) is some(board) { board.let_go() }
  if @doing is :carrying(piece) { arrange.set_lifted(edit rig, piece, false) }
  if @doing is :pulling(number) and edit rig.metronome(number) is some(it) { it.arm.let_go() }
}

// Whether this gesture only shows if time is passing.
pub fn Gesture.needs_time(self) -> Bool { @doing is :pulling(_) | :rolling(_, _) }

pub fn tap(edit rig: Rig, handle: Handle) {
  claim if handle is :clamp(letter) {
    keeps_other_holds(old rig, rig, handle)
      and rig.board(letter)?.is_clamped == (old rig).board(letter).map(it => not it.is_clamped)
  } else {
    keeps_holds(old rig, rig)
  }

  match handle {
    :arm(number) => if edit rig.metronome(number) is some(it) { it.arm.flick(it.tempo) }
    :clamp(letter) => if edit rig.board(letter) is some(it) { it.clamp(not it.is_clamped) }
    :plank(_) | :label(_) => {}
  }
}
