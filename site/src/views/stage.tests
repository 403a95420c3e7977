import test_tabs { css, wait }
import ../helpers { FakeSpeaker, foot, open_bench, played }
import ../sound/playback { Speaker }

with test_tabs, Speaker = FakeSpeaker {}

test "an arm sparks when its tick is heard, and the spark fades before the next" {
  tab = open_bench("/?table=120")
  tab.set_frame_rate(50)
  tab.click("Start them")
  spark = css("#metronome-1 .spark")
  expect tab.attribute(spark, "opacity") == "0"
  while played().is_empty() { wait(20ms) }
  expect (tab.attribute(spark, "opacity")?.to_float() else 0.0) > 0.8
  wait(200ms)
  expect tab.attribute(spark, "opacity") == "0"
}

test "a can travels half as far as its board" {
  tab = open_bench()
  tab.click("Start them")
  wait(1500ms)
  (rolled, _) = foot(tab, "board-a")
  transform = tab.attribute(css("#board-a > g:first-child"), "transform") else panic("no can")
  can = transform.replace("translate(", "").cut(' ').0.to_float() else panic("no position")

  // At rest, the left can is 265 from the board's middle.
  expect rolled.abs() > 0.5 and (rolled + can).is_near(-265.0 + rolled / 2.0, 0.02)
}
