// A metronome's arm, and the escapement that kicks it. Angles are in radians from upright, and are
// positive to the right.
import math { pi }

// Time passes in fixed steps, so the motion doesn't depend on the screen's frame rate.
pub const step_ms = 2
pub const step_seconds: F64 = F64(step_ms) / 1000.0

pub const slowest = 60
pub const fastest = 200

// An arm that's left alone settles to this swing. The case stops it at the widest one.
pub const usual_swing = 0.62
pub const widest_swing = 1.05

// How long it takes to stop an arm.
pub const stopping_ms = 400

// The escapement is cocked when the arm swings out past one angle, and trips when it comes back
// inside the other. Kicking before the middle is what draws neighbors into step, and not apart.
const cock_angle = 0.24
const trip_angle = 0.2

// These two are in proportion to the arm's pace, so it swings as widely at every tempo.
const friction = 0.14
const kick_strength = 0.144

// The share of a metronome's mass that swings.
const swinging_mass = 0.22

// The ticks in a minute, as marked on the scale behind the sliding weight.
pub type Tempo = Int where slowest <= it <= fastest

pub table Side | sign: F64 {
  left         | -1.0
  right        | 1.0
}

// The side is the one that the kick sends the arm toward. `kicked` lasts for a single step.
pub type Escapement = slack | cocked(Side) | kicked(Side)

// A finger that draws the arm toward an angle. With `ms_left`, it lets go by itself.
pub data Grip { toward: F64, ms_left: Size? = none }

pub type Arm {
  pub readonly angle: F64 = 0.0,
  pub readonly speed: F64 = 0.0,
  pub readonly escapement: Escapement = :slack,
  pub readonly grip: Grip? = none,
  // The sideways force on whatever the metronome stands on.
  pub readonly recoil: F64 = 0.0,
}
  // Only `let_go` takes an arm out of someone's fingers, and app.stet says who may call that.
  claim every method except [let_go] { @is_held() or not (old self).is_held() }
  // Only a step pushes an arm, and a step reports its kick.
  claim every method { identical(@speed, old @speed) }

pub fn Arm.new(angle: F64 = 0.0, speed: F64 = 0.0) -> Arm { Arm { angle, speed } }

pub fn Arm.is_held(self) -> Bool { @grip is some(grip) and grip.ms_left is none }

// The arm's natural frequency, in radians a second. The last factor makes up for the width of the
// swing and for the early kick, so that a metronome on the table ticks at its marked tempo.
pub fn pace(tempo: Tempo) -> F64 { F64(tempo) / 60.0 * pi * 1.003 }

// The arm one step later, when what it stands on has this acceleration.
pub fn Arm.stepped(self, tempo: Tempo, acceleration: F64) -> Arm {
  // Only a cocked escapement kicks, which uses it up, and an arm in someone's fingers gets no kick.
  claim if result.escapement is :kicked(side) { @escapement == :cocked(side) and @grip is none }
  claim result.is_held() == @is_held()

  // A step that reports a kick gives the arm exactly one, and any other step gives it none.
  spec coasting = @coasted(tempo, acceleration).speed
  claim if result.escapement is :kicked(side) {
    identical(result.speed, coasting + kick(tempo, side))
  } else if @grip is none {
    identical(result.speed, coasting)
  }

  if @grip is some(grip) { return @drawn(grip) }
  var next = @coasted(tempo, acceleration)
  next.escapement = @escapement.passed(next.angle)
  if next.escapement is :kicked(side) { next.speed += kick(tempo, side) }
  next.recoil = swinging_mass * (@sideways_speed() - next.sideways_speed()) / step_seconds
  next
}

fn kick(tempo: Tempo, side: Side) -> F64 { side.sign * kick_strength * pace(tempo) }

fn Arm.sideways_speed(self) -> F64 { @speed * @angle.cos() }

// One step of a plain pendulum, with no clockwork.
fn Arm.coasted(self, tempo: Tempo, acceleration: F64) -> Arm {
  rate = pace(tempo)
  slowing = rate * rate * @angle.sin() + @drag(tempo) * rate * @speed + acceleration * @angle.cos()
  speed = @speed - slowing * step_seconds
  angle = @angle + speed * step_seconds
  if angle.abs() > widest_swing { return Arm { angle: angle.sign() * widest_swing } }
  Arm { angle, speed }
}

// A swing that's wider than usual is braked. Otherwise a rolling board can keep one arm banging
// against its case, and out of step, for ever.
fn Arm.drag(self, tempo: Tempo) -> F64 { friction + max(@swing(tempo) - 0.88, 0.0) }

// About how far the arm will swing, if it's left alone.
fn Arm.swing(self, tempo: Tempo) -> F64 { @angle.hypot(@speed / pace(tempo)) }

// One step of following a finger. The finger takes up the recoil.
fn Arm.drawn(self, grip: Grip) -> Arm {
  speed = (30.0 * (grip.toward.clamp(-widest_swing, widest_swing) - @angle)).clamp(-9.0, 9.0)
  Arm { angle: @angle + speed * step_seconds, speed, grip: grip.stepped() }
}

fn Grip.stepped(self) -> Grip? {
  left = @ms_left else return self
  if left <= step_ms { return none }
  Grip { toward: @toward, ms_left: left - step_ms }
}

fn Escapement.passed(self, angle: F64) -> Escapement {
  match self {
    :cocked(side) if angle * side.sign >= -trip_angle => :kicked(side)
    :cocked(side) => :cocked(side)
    _ if angle > cock_angle => :cocked(:left)
    _ if angle < -cock_angle => :cocked(:right)
    else => :slack
  }
}

// How far the arm is through its cycle, in radians. It's 0 as the arm passes upright, going right.
pub fn Arm.phase(self, tempo: Tempo) -> F64 { @angle.atan2(@speed / pace(tempo)) }

// Whether the arm is free, and swinging widely enough to tick.
pub fn Arm.is_swinging(self, tempo: Tempo) -> Bool { @grip is none and @swing(tempo) > cock_angle }

// Knocks the arm to the side that it was about to be furthest from, which puts it out of step.
pub fn Arm.flick(edit self, tempo: Tempo) {
  flick_ms = 180
  heading = (@phase(tempo) + pace(tempo) * F64(flick_ms) / 1000.0).sin()
  @draw_briefly(usual_swing.copysign(-heading), flick_ms)
}

// Draws the arm aside, and lets it go after a fraction of its cycle.
pub fn Arm.restart(edit self, tempo: Tempo, fraction: F64) {
  cycle_ms = 120_000.0 / F64(tempo)
  @draw_briefly(usual_swing, 250 + (fraction * cycle_ms).to_int_clamped(0, 2000))
}

pub fn Arm.stop(edit self) { @draw_briefly(0.0, stopping_ms) }

fn Arm.draw_briefly(edit self, toward: F64, ms: Size) {
  if not @is_held() { @grip = Grip { toward, ms_left: ms } }
}

pub fn Arm.hold(edit self, toward: F64) {
  claim @is_held()

  @grip = Grip { toward }
}

pub fn Arm.let_go(edit self) { @grip = none }
