import ../rules/arm { Tempo }

test "ticks keep their spacing, whichever frame they're found in" {
  var schedule = Schedule()
  schedule.keep_pace(99.984, 2.0, 0.016)
  expect schedule.place(99.99, 2.0).is_near(2.03, 1e-9)
  expect schedule.place(99.994, 2.0).is_near(2.034, 1e-9)
  schedule.keep_pace(100.484, 2.5, 0.016)
  expect schedule.place(100.49, 2.5).is_near(2.53, 1e-9)
}

test "a late tick is still played, and the sound then catches up with the picture" {
  var schedule = Schedule { lag: 0.04 }
  expect schedule.place(1.0, 1.1).is_near(1.124, 1e-9)
  for second in 2..40 { schedule.keep_pace(F64(second), F64(second), 1.0) }
  expect schedule.place(40.0, 40.0).is_near(40.024, 0.001)
}

test "the sound is prompt at once, however slow the sound card was to start" {
  var schedule = Schedule()
  schedule.keep_pace(100.0, 0.0, 0.1)
  schedule.keep_pace(100.1, 0.016, 0.016)
  expect schedule.place(100.1, 0.016).is_near(0.04, 1e-9)
}

type Rate = Int where 12 <= it <= 144
type Tempos = List<Tempo> where 1 <= it.size <= 12

// A sound card's clock moves a block at a time.
type BlockMs = Int where 1 <= it <= 12

// A kick's time on the page's clock, and how much later it's heard.
data Heard { kick: F64, delay: F64 }

// Plays steady metronomes through frames of these lengths, and gives what's heard of each.
fn listen(frames: [F64], tempos: [Tempo], speed: F64, block_ms: BlockMs) -> List<List<Heard>> {
  (page_start, block) = (100.0, F64(block_ms) / 1000.0)
  var schedule = Schedule(), now = page_start, heard = tempos.map(_ => List<Heard>())
  for length in frames {
    now += length
    audio_now = ((now - page_start) / block).floor() * block
    schedule.keep_pace(now - length, audio_now, length * speed)
    for i, tempo in tempos {
      loop {
        kick = page_start + (0.3 + 0.037 * F64(i) + F64(heard[i].size) * 60.0 / F64(tempo)) / speed
        if kick > now { break }
        stroke = schedule.place(kick, audio_now)

        // One that's due in the past would be played late.
        expect stroke > audio_now
        heard[i].push(Heard { kick, delay: page_start + stroke - kick })
      }
    }
  }

  heard
}

fn steady(rate: Int, seconds: F64) -> List<F64> {
  List.filled((seconds * F64(rate)).to_int_clamped(0), 1.0 / F64(rate))
}

// The kicks that end a gap which is heard over 10 ms out.
fn stumbles(heard: [Heard]) -> List<F64> {
  var found = List<F64>()
  for i in 1..heard.size {
    if (heard[i].delay - heard[i - 1].delay).abs() > 0.01 { found.push(heard[i].kick) }
  }

  found
}

test "at any steady frame rate, every gap is heard as long as it was, from the very first" (
  rate: Rate,
  tempos: Tempos,
  block_ms: BlockMs,
) {
  for heard in listen(steady(rate, 40.0), tempos, each(0.25, 1.0, 3.0), block_ms) {
    expect heard.size >= 8 and stumbles(heard).is_empty()
    expect heard.all(it => it.delay < 1.0 / F64(rate) + 0.04)
  }
}

type SlowMs = Int where 20 <= it <= 120
type WaitMs = Int where 0 <= it <= 10_000
type Waits = List<WaitMs> where it.size <= 6

test "a slow frame costs one stumble at most, others like it none, and the sound then catches up" (
  rate: Rate,
  slow_ms: SlowMs,
  waits: Waits,
  tempos: Tempos,
  block_ms: BlockMs,
) {
  set_time_limit(120s)
  speed = each(0.25, 1.0, 3.0)
  slow = F64(slow_ms) / 1000.0
  var frames = steady(rate, 4.0) + [slow]
  for wait in waits { frames += steady(rate, F64(wait) / 1000.0) + [slow] }
  frames += steady(rate, 10.0 + 30.0 / speed)
  for heard in listen(frames, tempos, speed, block_ms) {
    expect stumbles(heard).size <= 1
    expect heard[heard.size - 1].delay < 1.0 / F64(rate) + 0.04
  }
}
