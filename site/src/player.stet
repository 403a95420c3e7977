// The loop that keeps the world running, and the settings for how it's played.
import ./bench
import ./rules/arm { step_ms }
import ./sound/playback { Frame, Speaker }
import ./sound/voices { Voice }
import ./trials

// The rest of a longer frame than this isn't caught up on.
const longest_frame_ms = 120.0

// A hidden tab gets no frames. A longer gap than this is a pause, and not a slow frame that the
// sound should allow for.
const pause_ms = 1000.0

pub table Speed | label: Str | factor: F64 {
  slow          | "¼×"       | 0.25
  real          | "1×"       | 1.0
  fast          | "3×"       | 3.0
}

pub var speed = Speed.real
pub var voice = Voice.clockwork

pub fn set_speed(chosen: Speed) { @speed = chosen }
pub fn set_voice(chosen: Voice) { @voice = chosen }

task run {
  run while not bench.is_paused

  var last_frame = await Window.next_frame(), owed_ms = 0.0
  loop {
    now = await Window.next_frame()
    (gap, factor) = (now - last_frame, @speed.factor)
    last_frame = now
    if gap > pause_ms { continue }
    owed_ms += min(gap, longest_frame_ms) * factor
    steps = (owed_ms / F64(step_ms)).floor().to_int_clamped(0, 1000)
    owed_ms -= F64(steps * step_ms)
    frame = Frame { steps, ends_at: now - owed_ms / factor, speed: factor }
    Speaker.keep_pace(frame)
    trials.advance(frame, @voice)
  }
}
