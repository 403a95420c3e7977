// A rig that's running, with its clock and its camps.
import random
import ./arm { step_ms }
import ./camps { Camps }
import ./rig { Kick, Rig, Tick, after, cause, kicks_in }

pub data World { rig: Rig, camps: Camps = Camps() }

// The milliseconds for which this world has run.
pub fn World.now(self) -> Int { @camps.timing.now }

// Takes some steps, and returns the ticks to sound. The camps are judged by those same ticks.
pub fn World.advance(edit self, steps: Size) -> List<Tick> {
  claim result.map(cause) == kicks_during(old @rig, old @now(), steps)
  claim identical(@rig, after(old @rig, steps))
  claim @now() == old @now() + steps * step_ms

  var ticks = List<Tick>(), now = @now()
  for step in 0..steps {
    invariant identical(@rig, after(old @rig, step)) and now == old @now() + step * step_ms
    invariant ticks.map(cause) == kicks_during(old @rig, old @now(), step)

    @rig = @rig.stepped()
    now += step_ms
    ticks.append(@rig.ticks(now))
  }

  @camps.hear(ticks, now)
  ticks
}

// The kicks of every step, once each and in order.
pub spec fn kicks_during(rig: Rig, start: Int, steps: Int) -> [Kick] {
  if steps <= 0 { return [] }
  kicks_during(rig, start, steps - 1) + kicks_in(after(rig, steps), start + steps * step_ms)
}

// Starts every metronome afresh, each at its own moment.
pub fn World.scatter(edit self, seed: Int) {
  var rng = random.new(seed)
  for edit it in @rig.metronomes { it.arm.restart(it.tempo, rng.float()) }
}
