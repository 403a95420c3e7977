import test_tabs { BrowserTab, css, wait }
import ../helpers { FakeSpeaker, open_bench }
import ../rules/camps { Color }
import ../sound/playback { Speaker }

with test_tabs, Speaker = FakeSpeaker {}

fn lines(tab: BrowserTab) -> List<Text> {
  tab.texts(css("[aria-label=Camps] :is(h2, li:has(small))"))
}

fn times(number: Int) -> List<Int> {
  Speaker.play.calls.filter(call => call.args.tick.number == number).map(call => call.args.tick.at)
}

test "the list names each camp and the tempo that's heard, and who is left out" {
  set_time_limit(120s)
  tab = open_bench()
  expect lines(tab) == ["All quiet"]
  tab.click("All aboard")
  wait(3s)
  expect lines(tab) == ["Scattered", "1, 2, 3, 4, 5, 6 In no camp"]
  wait(42s)
  heard = times(3)
  tempo = (600_000.0 / F64(heard[heard.size - 1] - heard[heard.size - 11])).to_fixed(0)
  paint = tab.attribute(css("#metronome-3 .art"), "color")
  color = Color.all.first_where(it => paint == "{it.paint}") else panic("no color")
  expect lines(tab)
    == ["2 of 6 in step", "3, 4 {color.label}, {tempo} a minute", "1, 2, 5, 6 In no camp"]
}

test "the headline counts the camps" {
  set_time_limit(120s)
  tab = open_bench()
  (experiment, headline) = each(("The tower", "All in step"), ("Two camps", "2 camps"))
  tab.click(experiment)
  wait(50s)
  expect lines(tab)[0] == headline
}

test "an arm that ticks later is drawn behind on the dial" {
  tab = open_bench()
  tab.press_in("Hold board A", "enter")
  tab.press_in("Flick metronome 2", "enter")
  wait(200ms)
  tab.press_in("Flick metronome 3", "enter")
  wait(2s)
  turn = tab.attribute(css("#lead-3"), "transform") else panic("no dot")
  degrees = turn.replace("rotate(", "").replace(")", "").to_float() else panic("no angle")

  // A swing there and back takes a second, so each millisecond is 0.36 degrees.
  expect degrees.floor_mod(360.0).is_near(360.0 - 0.36 * F64(times(3)[3] - times(2)[3]), 10.0)
  expect tab.attribute(css("#lead-2"), "transform") == "rotate(0.0)"
    and tab.count(css("#lead-1")) == 0
}
