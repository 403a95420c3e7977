// Runs the world for a frame, and sounds its ticks. app.stet claims that nothing else plays one.
import ../rules/arm { step_ms }
import ../rules/layout { Layout }
import ../rules/rig { Tick, after, cause }
import ../rules/world { World, kicks_during }
import ./voices { Voice }

// How to play a tick. `at` is in milliseconds on the page's clock, and `pan` is from -1 to 1.
pub data Cue { voice: Voice, at: F64, pan: F64 }

pub port Speaker {
  // A browser allows sound only after a click or a key press, so each of those calls this.
  wake()

  // Hears of each frame before its ticks, since their timing has to allow for the slowest.
  keep_pace(frame: Frame)
  play(tick: Tick, cue: Cue)
}

// The steps that end at a time on the page's clock, where `speed` is 1 for real time.
pub data Frame { steps: Size, ends_at: F64, speed: F64 }

// The part of a frame that has just its first steps.
pub fn Frame.first(self, steps: Size) -> Frame {
  Frame { steps, ends_at: @ends_at - F64((@steps - steps) * step_ms) / @speed, speed: @speed }
}

pub fn run_aloud(edit world: World, frame: Frame, voice: Voice) {
  // The speaker gets one tick for each kick, in order, and no others.
  claim Speaker.play.calls.map(call => cause(call.args.tick))
    == kicks_during(old world.rig, old world.now(), frame.steps)

  // The world takes just those steps, so it has no other kicks.
  claim identical(world.rig, after(old world.rig, frame.steps))
  claim world.now() == old world.now() + frame.steps * step_ms

  // The colors are judged by the very ticks that the speaker gets.
  claim world.camps.timing.heard
    == old world.camps.timing.heard + Speaker.play.calls.map(call => call.args.tick)

  ticks = world.advance(frame.steps)
  for tick in ticks { Speaker.play(tick, cue_for(tick, world, frame, voice)) }
}

fn cue_for(tick: Tick, world: World, frame: Frame, voice: Voice) -> Cue {
  layout = Layout.of(world.rig)
  stand = layout.stand(:metronome(tick.number)) else panic("a tick came from nowhere")
  Cue {
    voice,
    at: frame.ends_at - F64(world.now() - tick.at) / frame.speed,
    pan: 1.8 * stand.foot.x / layout.frame.width,
  }
}
