import test_tabs { wait }
import ../aiming { mouse, plank }
import ../helpers { FakeSpeaker, open_bench, played }
import ../rules/arm { Arm }

with test_tabs, Speaker = FakeSpeaker {}

fn cues(number: Int) -> List<Cue> {
  Speaker.play.calls.filter(call => call.args.tick.number == number).map(call => call.args.cue)
}

test "a metronome on the table is heard at its tempo, from its own side, at any frame rate" {
  tab = open_bench()
  tab.set_frame_rate(each(12, 60))
  tab.click("All aboard")
  wait(10s)
  heard = cues(1)
  expect 17 <= heard.size <= 19

  // It's set to 117 a minute, which is a tick every 513 ms.
  for i in 4..heard.size { expect (heard[i].at - heard[i - 1].at).is_near(513.0, 3.0) }
  expect heard[0].pan < -0.5 and cues(6)[0].pan > 0.5
}

test "nothing is heard before the start, during a pause, in a hidden tab or after a stop" {
  tab = open_bench()
  wait(2s)
  expect played().is_empty()
  tab.click("Start them")
  expect Speaker.wake.calls.size > 0
  wait(5s)
  match each("pause", "hide", "stop") {
    "pause" => tab.click("Pause")
    "hide" => tab.hide()
    else => tab.click("Stop all")
  }

  heard = played().size
  wait(10s)
  expect heard > 30 and played().size == heard
}

test "a tab that comes back doesn't play the ticks that it missed" {
  tab = open_bench()
  tab.click("Start them")
  wait(3s)
  tab.hide()
  wait(1m)
  heard = cues(1).size
  tab.show()
  wait(1s)
  expect 1 <= cues(1).size - heard <= 3
}

test "the voice and the speed are heard" {
  tab = open_bench()
  tab.click("All aboard")
  wait(4s)
  tab.type("Voice", "Bells")
  (speed, gap) = each(("¼×", 2051.0), ("3×", 171.0))
  tab.click(speed)
  wait(6s)
  [.., earlier, later] = cues(1) else panic("too few ticks")
  expect later.voice == :bells and (later.at - earlier.at).is_near(gap, gap / 100.0)
}

test "a flick wakes the speaker before its first tick, by mouse, finger or key" {
  tab = open_bench()
  expect Speaker.wake.calls.is_empty()
  match each("mouse", "finger", "key") {
    "mouse" => tab.click("Flick metronome 3")
    "finger" => tab.tap("Flick metronome 3")
    else => tab.press_in("Flick metronome 3", "enter")
  }

  expect Speaker.wake.calls.size > 0 and played().is_empty()
  wait(1s)
  expect not cues(3).is_empty()
}

test "arms that are shaken awake are heard, though the mouse has never been let go" {
  tab = open_bench()
  mouse.drag(tab, plank, plank.moved(right: 20.0))
  for right in [-20.0, 20.0, -20.0] {
    wait(500ms)
    mouse.move(tab, plank.moved(right: right))
  }

  expect played().size > 0
  expect Speaker.wake.calls.size > 0
}

// At this tempo, each tick falls at a different point of its frame.
const uneven_tempo = 187

// The milliseconds from a flicked arm's first kick to each of its first four, with no frames.
fn plain_kicks() -> List<Int> {
  var flicked = Arm(), times = List<Int>(), now = 0
  flicked.flick(uneven_tempo)
  while times.size < 4 {
    flicked = flicked.stepped(uneven_tempo, 0.0)
    now += 2
    if flicked.escapement is :kicked(_) { times.push(now) }
  }

  times.map(at => at - times[0])
}

test "each kick is cued once, at its own moment, on any screen and at any speed" {
  set_time_limit(120s)
  tab = open_bench("/?table={uneven_tempo}")
  tab.set_frame_rate(each(12, 60, 144))
  (speed, factor, time) = each(("¼×", 0.25, 5760ms), ("1×", 1.0, 1440ms), ("3×", 3.0, 480ms))
  tab.click(speed)
  wait(500ms)
  tab.press_in("Flick metronome 1", "enter")
  wait(time)
  heard = cues(1)
  expect heard.size == 4
  for i, at in plain_kicks() {
    expect ((heard[i].at - heard[0].at) * factor).is_near(F64(at), 0.01)
  }
}
