import test_tabs { css, role, wait }
import ../helpers { FakeSpeaker, open_bench, played }
import ../sound/playback { Speaker }

with test_tabs, Speaker = FakeSpeaker {}

test "the roll has one stroke for each tick that was heard, in its metronome's row" {
  tab = open_bench()

  // This puts metronome 1 on the far right, and so in the last row.
  tab.press_in(role(:button, "Metronome 1"), "enter")
  tab.type("Stands on", "On the table")
  tab.click("Start them")
  wait(3s)
  expect tab.texts(css(".roll li")) == ["2", "3", "4", "5", "1"]
  path = tab.attribute(css(".unmatched"), "d") else panic("no strokes")
  first_x = path[1..].cut(' ').0.to_int() else panic("no first stroke")
  expect -2800 < first_x < -1500

  ticks = played()
  var expected = ""
  for tick in ticks {
    (x, middle) = (first_x + tick.at - ticks[0].at, [45, 5, 15, 25, 35][tick.number - 1])
    expected.add(if tick.side == :right { "M{x} {middle - 4}v8" } else { "M{x} {middle - 2}v4" })
  }

  expect path == expected
}

test "a camp's ticks take its color, and old ticks leave the roll" {
  tab = open_bench()
  tab.click("Start them")
  wait(40s)
  expect tab.attribute(css(".unmatched"), "d") == ""
  paint = tab.attribute(css("#metronome-1 .art"), "color") else panic("no color")
  path = tab.attribute(css(".marks[stroke='{paint}']"), "d") else panic("no strokes")

  // Five metronomes at about 130 a minute make 13 ticks each in six seconds.
  expect 60 <= path.bytes.count(it => it == 'M') <= 70
}

test "a tick that comes too early isn't left on the roll in its old camp's color" {
  tab = open_bench("/?table=120%20120")
  for number in 1..=2 { tab.press_in("Flick metronome {number}", "enter") }
  wait(6s)
  tab.set_frame_rate(60)
  tab.press_in(role(:button, "Metronome 1"), "enter")
  tab.type("Weight", "200")
  wait(1s)
  path = tab.attribute(css(".marks[stroke='{Color.coral.paint}']"), "d") else panic("no strokes")

  // While they were a camp, their ticks came in pairs.
  colored = path.bytes.count(it => it == 'M')
  expect colored > 0 and colored % 2 == 0
}
