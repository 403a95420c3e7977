// The loop that keeps the world running, and the settings for how it's played.
import ./bench
import ./rules/arm { step_ms }
import ./sound/playback { Frame }
import ./sound/voices { Voice }
import ./trials

// A hidden tab gets no frames, so a longer gap than this is a pause, and isn't caught up on.
const longest_frame_ms = 120.0

pub table Speed | label: Str | factor: F64 {
  slow          | "¼×"       | 0.25
  real          | "1×"       | 1.0
  fast          | "3×"       | 3.0
}

pub var speed = Speed.real
pub var voice = Voice.clockwork

pub fn set_speed(chosen: Speed) { @speed = chosen }
pub fn set_voice(chosen: Voice) { @voice = chosen }

task run {
  run while not bench.is_paused

  var last_frame = await Window.next_frame(), owed_ms = 0.0
  loop {
    now = await Window.next_frame()
    factor = @speed.factor
    owed_ms += min(now - last_frame, longest_frame_ms) * factor
    last_frame = now
    steps = (owed_ms / F64(step_ms)).floor().to_int_clamped(0, 1000)
    owed_ms -= F64(steps * step_ms)
    trials.advance(Frame { steps, ends_at: now - owed_ms / factor, speed: factor }, @voice)
  }
}
