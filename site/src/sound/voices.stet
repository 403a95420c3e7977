// Synthesizes the sound of a tick, as a struck object that rings at a few frequencies and dies
// away. There's no echo, since that would be a tick with no kick.
import math { tau }
import random
import ../rules/rig { Tick }

pub table Voice | title: Str  | seconds: F64 | scrape: F64 {
  clockwork     | "Clockwork" | 0.1          | 0.4
  marimba       | "Marimba"   | 0.6          | 0.05
  bells         | "Bells"     | 1.5          | 0.02
}

// One of the frequencies, with the seconds in which it fades to about a third.
data Mode { hertz: F64, level: F64, fade: F64 }

fn Voice.modes(self) -> List<Mode> {
  match self {
    :clockwork => [
      Mode { hertz: 620.0, level: 0.2, fade: 0.016 },
      Mode { hertz: 1480.0, level: 0.45, fade: 0.011 },
      Mode { hertz: 2390.0, level: 0.3, fade: 0.007 },
      Mode { hertz: 4150.0, level: 0.15, fade: 0.004 },
    ]
    :marimba => [
      Mode { hertz: 261.6, level: 0.45, fade: 0.1 },
      Mode { hertz: 1046.0, level: 0.2, fade: 0.03 },
      Mode { hertz: 2590.0, level: 0.08, fade: 0.008 },
    ]
    :bells => [
      Mode { hertz: 523.3, level: 0.28, fade: 0.26 },
      Mode { hertz: 1444.0, level: 0.12, fade: 0.1 },
      Mode { hertz: 2826.0, level: 0.06, fade: 0.04 },
    ]
  }
}

pub fn Voice.samples(self, per_second: F64) -> List<F32> {
  modes = @modes()
  var noise = random.new(1)
  List.filled_by((@seconds * per_second).to_int_clamped(0), index => {
    time = F64(index) / per_second
    ring = modes.sum(it => it.level * (tau * it.hertz * time).sin() * (-time / it.fade).exp())
    F32(ring + @scrape * (noise.float() - 0.5) * (-time / 0.002).exp())
  })
}

// These are a pentatonic scale in an order that gives a chord for any number of metronomes.
const notes = [0.0, 7.0, 12.0, 16.0, 19.0, 4.0, 14.0, 9.0, 24.0, -5.0, 21.0, 2.0]

// How much faster than its samples a tick is played. No two metronomes sound quite alike, and in
// clockwork the tock is lower than the tick.
pub fn Voice.pitch(self, tick: Tick) -> F64 {
  note = notes[tick.number - 1]
  semitones = if self == :clockwork { note / 5.0 - 2.0 + tick.side.sign } else { note }
  (semitones / 12.0).exp2()
}
