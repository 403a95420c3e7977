import test_tabs { BrowserTab, css, open_blank_tab, wait }
import ../helpers { FakeSpeaker, Screen, desktop, is_inside, open_bench, phone, played, resize }
import ../rules/camps { Color }
import ../sound/playback { Speaker }

with test_tabs, Speaker = FakeSpeaker {}

fn lines(tab: BrowserTab) -> List<Text> {
  tab.texts(css("[aria-label=Camps] :is(h2, li:has(small))"))
}

fn times(number: Int) -> List<Int> { played().filter(it => it.number == number).map(it => it.at) }

test "the list names each camp and the tempo that's heard, and who is left out" {
  set_time_limit(120s)
  tab = open_bench()
  expect lines(tab) == ["All quiet"]
  tab.click("All aboard")
  wait(3s)
  expect lines(tab) == ["Scattered", "1, 2, 3, 4, 5, 6 In no camp"]
  wait(42s)
  heard = times(3)
  tempo = (600_000.0 / F64(heard[heard.size - 1] - heard[heard.size - 11])).to_fixed(0)
  paint = tab.attribute(css("#metronome-3 .art"), "color")
  color = Color.all.first_where(it => paint == "{it.paint}") else panic("no color")
  expect lines(tab)
    == ["2 of 6 in step", "3, 4 {color.label}, {tempo} a minute", "1, 2, 5, 6 In no camp"]
}

test "the headline counts the camps" {
  set_time_limit(120s)
  tab = open_bench()
  (experiment, headline) = each(("The tower", "All in step"), ("Two camps", "2 camps"))
  tab.click(experiment)
  wait(50s)
  expect lines(tab)[0] == headline
}

const list = "[aria-label=Camps] ul"

fn expect_whole_rows(tab: BrowserTab) {
  box = tab.bounding_box(css(list))
  expect is_inside(box, tab.bounding_box(css("[aria-label=Camps]")))
  expect tab.bounding_boxes(css("{list} :is(li, small)")).all(row => is_inside(row, box))
  expect not tab.overflows_horizontally(css("html, {list}"))
}

test "four camps and a loner are all in sight, under a picture that keeps its size" {
  set_time_limit(120s)
  tab = open_bench("/?table=[70%2070]%20[110%20110]%20[150%20150]%20[190%20190]%20130")
  picture = tab.bounding_box(css("#stage"))
  for label in ["3×", "Start them"] { tab.click(label) }
  wait(14s)
  expect lines(tab)[0] == "4 camps" and lines(tab).last() == "9 In no camp"
  expect_whole_rows(tab)
  expect desktop.shows(tab.bounding_box(css(list)))
  expect tab.bounding_box(css("#stage")) == picture
}

const screens: List<Screen> = [
  desktop,
  phone,
  Screen { width: 320, height: 640 },
  Screen { width: 844, height: 390 },
  Screen { width: 690, height: 360 },
]

test "however twelve metronomes split up, every row is whole and the picture keeps its size" {
  set_time_limit(180s)
  sizes = each("2 2 2 2 2 2", "1 2 2 2 2 3", "1 2 3 3 3", "1 2 2 2 5", "1 3 4 4", "2 5 5", "12")

  // Those that are set alike, and flicked at the same moment, keep time even on the bare table.
  var arrangement = ""
  for camp, size in sizes.words().list() {
    arrangement.add("{200 - 15 * camp}%20".repeat(size.to_int() else panic("not a size")))
  }

  // The look's text is larger on a touch screen.
  tab = open_blank_tab()
  if each(true, false) { tab.add_touch_screen() }
  tab.visit("/?table={arrangement}")
  tab.set_frame_rate(10)
  pictures = screens.map(screen => picture_size(tab, screen))
  tab.click("3×")
  for number in 1..=12 { tab.press_in("Flick metronome {number}", "enter") }
  wait(2500ms)
  expect tab.count(css("{list} li")) == sizes.words().list().size

  // If the list could scroll, this would cut off its first row.
  tab.scroll_by(css(list), 0.0, 50.0)
  for i, screen in screens {
    expect picture_size(tab, screen) == pictures[i]
    expect_whole_rows(tab)
  }
}

fn picture_size(tab: BrowserTab, screen: Screen) -> (F64, F64) {
  resize(tab, screen)
  picture = tab.bounding_box(css("#stage"))
  (picture.width, picture.height)
}

test "an arm that ticks later is drawn behind on the dial" {
  tab = open_bench()
  tab.press_in("Hold board A", "enter")
  tab.press_in("Flick metronome 2", "enter")
  wait(200ms)
  tab.press_in("Flick metronome 3", "enter")
  wait(2s)
  turn = tab.attribute(css("#lead-3"), "transform") else panic("no dot")
  degrees = turn.replace("rotate(", "").replace(")", "").to_float() else panic("no angle")

  // A swing there and back takes a second, so each millisecond is 0.36 degrees.
  expect degrees.floor_mod(360.0).is_near(360.0 - 0.36 * F64(times(3)[3] - times(2)[3]), 10.0)
  expect tab.attribute(css("#lead-2"), "transform") == "rotate(0.0)"
    and tab.count(css("#lead-1")) == 0
}
