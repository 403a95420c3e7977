// A rig that's running, with its clock and its camps.
import random
import ./arm { Arm, step_ms, usual_swing }
import ./board { Board }
import ./camps { Camps, Color }
import ./holds { keeps_holds }
import ./pieces { Place, most_metronomes }
import ./rig { Kick, Rig, Tick, after, cause, kicks_in }
import ./timing { closeness_ms }

pub const marks_kept_ms = 6000

// A recent tick, with the color that its metronome had once the tick could be judged.
pub data Mark { tick: Tick, color: Color? }

pub data World { rig: Rig, camps: Camps = Camps(), marks: List<Mark> = [] }

// The milliseconds for which this world has run.
pub fn World.now(self) -> Int { @camps.timing.now }

// Takes some steps, and returns the ticks to sound. The camps are judged by those same ticks.
pub fn World.advance(edit self, steps: Size) -> List<Tick> {
  claim result.map(cause) == kicks_during(old @rig, old @now(), steps)
  claim identical(@rig, after(old @rig, steps))
  claim @now() == old @now() + steps * step_ms
  claim @camps.timing.heard == old @camps.timing.heard + result
  claim keeps_holds(old @rig, @rig)

  var ticks = List<Tick>(), now = @now()
  for step in 0..steps {
    invariant identical(@rig, after(old @rig, step)) and now == old @now() + step * step_ms

    // The ticks so far are the kicks of the steps so far.
    invariant ticks.map(cause) == kicks_during(old @rig, old @now(), step)

    @rig = @rig.stepped()
    now += step_ms
    ticks.append(@rig.ticks(now))
  }

  judged_until = @now() - closeness_ms
  @camps.hear(ticks, now)
  @marks.append(ticks.map(tick => Mark { tick, color: none }))
  for edit mark in @marks {
    if mark.tick.at > judged_until { mark.color = @camps.color_of(mark.tick.number) }
  }

  @marks.retain(mark => now - mark.tick.at < marks_kept_ms)
  ticks
}

// The kicks of every step, once each and in order.
pub spec fn kicks_during(rig: Rig, start: Int, steps: Int) -> [Kick] {
  if steps <= 0 { return [] }
  kicks_during(rig, start, steps - 1) + kicks_in(after(rig, steps), start + steps * step_ms)
}

// Some steps and then some more are the same as all of them at once.
pub proof fn steps_add_up(rig: Rig, start: Int, first: Int, more: Int) {
  require first >= 0, more >= 0
  claim identical(after(after(rig, first), more), after(rig, first + more))
  claim kicks_during(rig, start, first + more)
    == kicks_during(rig, start, first)
      + kicks_during(after(rig, first), start + first * step_ms, more)

  if more > 0 { steps_add_up(rig, start, first, more - 1) }
}

// Starts every metronome afresh, each at its own moment.
pub fn World.scatter(edit self, seed: Int) {
  claim keeps_holds(old @rig, @rig)

  var rng = random.new(seed)
  for edit it in @rig.metronomes { it.arm.restart(it.tempo, rng.float()) }
}

pub fn World.stop_all(edit self) {
  claim keeps_holds(old @rig, @rig)

  for edit it in @rig.metronomes { it.arm.stop() }

  // A board that was left flying would rebound, and start a slow arm again.
  for edit it in @rig.boards { it.stop() }
}

// Goes back to an earlier arrangement, without disturbing what's moving or in someone's hand. A
// metronome that returns is started.
pub fn World.restore(edit self, take earlier: Rig) {
  // The clamps go back to how they were, and the hands stay where they are.
  claim @rig.boards.size == old earlier.boards.size
  claim every i, board in @rig.boards {
    was = (old earlier).boards[i]
    board.letter == was.letter
      and board.is_clamped == was.is_clamped
      and identical(board.hand, (old @rig).board(board.letter)?.hand)
  }

  for edit it in earlier.metronomes {
    it.place.is_lifted = false
    it.arm = @rig.metronome(it.number)?.arm else Arm(angle: usual_swing)
  }

  for edit it in earlier.boards {
    var board = @rig.board(it.letter) else Board(it.letter)
    board.place = Place { ..it.place, is_lifted: false }
    if board.is_clamped != it.is_clamped { board.clamp(it.is_clamped) }
    it = board
  }

  @rig = earlier
}

// A new metronome mustn't inherit the ticks, or the color, of one that had its number.
pub fn World.forget_the_missing(edit self) {
  claim identical(@rig, old @rig)

  for number in 1..=most_metronomes {
    if @rig.metronome(number) is none { @camps.forget(number) }
  }

  @marks.retain(mark => @rig.metronome(mark.tick.number) is not none)
}
