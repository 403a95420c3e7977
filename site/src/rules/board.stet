// A board that rolls on two cans. Lengths are in arms, and masses are in metronomes.
//
// A knock is a sudden gain of speed. It waits in the `knock_due` of each free board on the table
// until the next step, which moves it into that board's `motion.knock`. In the step after that, the
// arms on the board feel it, and the boards on it take it in turn. So it climbs one floor a step.
import ./arm { step_ms, step_seconds, stopping_ms }
import ./pieces { Letter, Place }

const board_mass = 0.7

// The cans between two boards are full, so it takes a force to spin them up. That force is most of
// what passes from one board to the other.
const can_inertia = 5.0
const rolling_friction = 0.6
const centering = 2.0

// How far a hand can roll a board from its middle, and how far one can be thrown before it hits a
// stop.
const farthest_roll = 0.3
const farthest_throw = 0.45

// The speed that a knock adds to a board, whatever it carries.
pub const knock_speed = 2.4

// A board that's let go under no more than this force can't start an arm. It's a little more than
// that on one that a hand has rolled as far as it can.
const gentle_force = 4.0
const easing_speed = 2.0

// A board's movement as seen from the table, starting from the board's own resting place.
pub data Motion {
  position: F64 = 0.0,
  speed: F64 = 0.0,
  acceleration: F64 = 0.0,
  // The speed that knocks gave it in this step. It's no part of `acceleration`, or the cans would
  // pass it on a second time.
  knock: F64 = 0.0,
}

// The acceleration that an arm feels from what it stands on, knocks and all.
pub fn Motion.felt_acceleration(self) -> F64 { @acceleration + @knock / step_seconds }

// Only `clamp` and `let_go` can end a hold, and app.stet says who may call those.
pub type Board {
  pub key letter: Letter,
  pub place: Place,
  pub readonly motion: Motion = Motion {},
  pub readonly is_clamped: Bool = false,
  // The position at which a hand is keeping the board.
  pub readonly hand: F64? = none,
  // The speed that its next step will give it, for the knocks on the table since its last.
  pub readonly knock_due: F64 = 0.0,
  // For how much longer Stop all may ease it back. A knock ends that.
  easing_ms: Size = 0,
}
  // Whatever is done to a board, and however often, it's never past its stop.
  claim @motion.position.abs() <= farthest_throw
  claim every method except [clamp] { @is_clamped == old @is_clamped }
  claim every method except [let_go] { @hand is not none or old @hand is none }
  // Only a step moves a board, and steps are what the proof of isolation covers.
  claim every method {
    identical(@motion, old @motion) or identical(@motion, Motion { position: old @motion.position })
  }

pub fn Board.new(letter: Letter, place: Place = Place {}, position: F64 = 0.0) -> Board {
  require position.abs() <= farthest_throw

  Board { letter, place, motion: Motion { position } }
}

// What one piece, which stands at `rank`, puts on a board, or what all of them add up to.
pub data Load { force: F64 = 0.0, mass: F64 = 0.0, rank: Int = 0 }

pub fn Board.is_held(self) -> Bool {
  // The proof of isolation only covers the boards that this picks out.
  claim if @is_clamped { result }
  claim if @hand is not none { result }
  claim if @place.is_lifted { result }

  @is_clamped or @hand is not none or @place.is_lifted
}

spec fn Board.is_caught(self) -> Bool {
  identical(@hand, some(@motion.position)) and @motion.speed == 0.0
}

// The board one step later, given the motion of what it stands on.
pub fn Board.stepped(self, below: Motion, load: Load) -> Board {
  claim if @is_clamped or @place.is_lifted {
    identical(result.motion, Motion { position: @motion.position })
  }

  // Nor does a board move from where a hand caught it, whatever pushes it.
  claim if @is_caught() and @motion.position.is_finite() {
    result.motion == Motion { position: @motion.position }
  }

  // A free board takes each knock that has reached it just once, and a held one takes none.
  spec arriving = @knock_due + below.knock
  claim if @is_held() or arriving == 0.0 {
    result.motion.knock == 0.0
  } else {
    identical(result.motion.knock, arriving)
  }

  claim result.knock_due == 0.0

  if @is_held() { @stepped_held() } else { @stepped_free(below, load) }
}

// A held board goes by its holder alone. It feels nothing below it or on it, and drops any knock.
fn Board.stepped_held(self) -> Board {
  motion = if @hand is some(position) and not (@is_clamped or @place.is_lifted) {
    @motion.accelerated(900.0 * (position - @motion.position) - 60.0 * @motion.speed)
  } else {
    Motion { position: @motion.position }
  }

  @with_motion(motion, easing_ms: @easing_left())
}

// A free board rolls, unless Stop all is easing it back. A knock puts an end to that.
fn Board.stepped_free(self, below: Motion, load: Load) -> Board {
  force = load.force + pull(below, @motion)
  knock = @knock_due + below.knock
  easing_ms = if knock == 0.0 { @easing_left() } else { 0 }
  if easing_ms > 0 and force.abs() > gentle_force {
    return @with_motion(@motion.eased(force), easing_ms: easing_ms)
  }

  mass = board_mass + can_inertia_on(@place) + load.mass
  @with_motion(@motion.accelerated(force / mass, knock: knock), easing_ms: easing_ms)
}

fn Board.easing_left(self) -> Size { max(@easing_ms - step_ms, 0) }

pub fn Board.load_on(self, below: Board) -> Load {
  if @place.support() != below.letter { return Load {} }
  Load { force: pull(@motion, below.motion), mass: can_inertia, rank: @place.rank }
}

// The cans on the table are empty, so that the lowest board rolls easily.
fn can_inertia_on(place: Place) -> F64 {
  if place.support() is none { 0.0 } else { can_inertia }
}

// The force that one surface puts on another through the cans between them. The cans lie in shallow
// hollows with steep ends, so a board stays near its middle.
fn pull(from: Motion, to: Motion) -> F64 {
  gap = from.position - to.position
  steepness = 1.0 + (gap / 0.2).powi(4)
  steepness * (centering * gap + rolling_friction * (from.speed - to.speed))
    + can_inertia * from.acceleration
}

fn Motion.accelerated(self, acceleration: F64, knock: F64 = 0.0) -> Motion {
  speed = @speed + acceleration * step_seconds + knock
  @moved(Motion { position: @position + speed * step_seconds, speed, acceleration, knock })
}

// One step of giving way to a force, and gathering no speed from it.
fn Motion.eased(self, force: F64) -> Motion {
  @moved(Motion { position: @position + easing_speed * force.sign() * step_seconds })
}

fn Motion.moved(self, next: Motion) -> Motion {
  if next.position.abs() <= farthest_throw { return next }
  Motion { position: @position, knock: next.knock }
}

// A board in a stack only gets a knock from the board below it.
pub fn Board.knock(edit self) {
  if @place.base is none and not @is_held() { @knock_due += knock_speed }
}

pub fn Board.clamp(edit self, is_clamped: Bool) {
  @is_clamped = is_clamped
  @halt()
}

pub fn Board.grab(edit self) {
  claim @is_caught()

  @hand = @motion.position
  @halt()
}

pub fn Board.roll_to(edit self, position: F64) {
  @hand = position.clamp(-farthest_roll, farthest_roll)
}

pub fn Board.let_go(edit self) {
  @hand = none
  @halt()
}

// A board that has been knocked far out would spring back hard enough to start a slow arm. So while
// the arms are being stopped, it's eased back until the force on it is gentle.
pub fn Board.stop(edit self) {
  claim @knock_due == 0.0 and @motion.knock == 0.0

  self = @with_motion(Motion { position: @motion.position }, easing_ms: stopping_ms)
}

// The board at rest in its middle, as a trial begins.
pub fn Board.centered(self) -> Board { @with_motion(Motion {}, easing_ms: 0) }

// Stops the board where it is. Catching it or letting it go doesn't cut Stop all's easing short.
fn Board.halt(edit self) {
  self = @with_motion(Motion { position: @motion.position }, easing_ms: @easing_ms)
}

// Every step and every stop goes through here, so none can leave a knock waiting, or forget to say
// what becomes of the easing.
fn Board.with_motion(self, motion: Motion, easing_ms: Size) -> Board {
  require motion.position.abs() <= farthest_throw

  Board { ..self, motion, knock_due: 0.0, easing_ms }
}
